
1139060589 16364 29 2 4432
