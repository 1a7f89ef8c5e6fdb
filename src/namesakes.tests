const blanks: List<Text> = [
  "", " ", "\t", "\n", "\r\n", "\u{1}", "\u{85}", "\u{a0}", "\u{ad}", "\u{200b}", "\u{200d}",
  "\u{2028}", "\u{2060}", "\u{2800}", "\u{3000}", "\u{3164}", "\u{fe00}", "\u{feff}", "\u{fff9}",
  "\u{fffc}", "\u{13441}", "\u{13442}", "\u{16fe4}", "\u{1d159}", "\u{e0100}",
]

test "no kind of space or invisible character tells two people apart" {
  for blank in blanks {
    expect key("佐藤{blank}健", "鉄鋼") == key("佐藤 健", "鉄鋼")
    expect key("{blank}佐藤 健{blank}", "鉄{blank}鋼") == key("佐藤 健", "鉄鋼")
    expect key("佐藤 健", blank) == key("佐藤 健", "")
    expect key("か{blank}\u{3099}く", "") == key("がく", "")
  }
}

test "a blank makes no difference, wherever it's put" (start: Text, end: Text, other: Text) {
  for blank in blanks {
    expect key("{start}{blank}{end}", other) == key("{start}{end}", other)
    expect key(other, "{start}{blank}{end}") == key(other, "{start}{end}")
  }
}

test "nor does case, width or typing the department as part of the name" {
  expect key("ＫＥＮ sato", "STEEL") == key("Ken Sato", "Steel")
  expect key("ｹﾝｼﾞ", "") == key("ケンジ", "")
  expect key("佐藤 健 · 鉄鋼", "") == key("佐藤 健", "鉄鋼")
}

test "people who can be told apart have different keys" {
  keys = [
    key("佐藤 健", "鉄鋼"),
    key("佐藤 健", "食品"),
    key("佐藤 健", ""),
    key("佐藤 健 (2)", "鉄鋼"),
    key("佐藤 健", "一課"),
    key("佐藤 健一", "課"),
    key("かく", ""),
    key("がく", ""),
  ]
  expect Set.of(keys).size == keys.size
}
