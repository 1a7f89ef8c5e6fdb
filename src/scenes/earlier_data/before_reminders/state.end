
943412575 16833 30 2 4493
