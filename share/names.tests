const blanks: List<Text> = [
  "", " ", "\t", "\n", "\r\n", "\u{1}", "\u{85}", "\u{a0}", "\u{ad}", "\u{200b}", "\u{200d}",
  "\u{2028}", "\u{2060}", "\u{2800}", "\u{3000}", "\u{3164}", "\u{fe00}", "\u{feff}", "\u{fff9}",
  "\u{fffc}", "\u{13441}", "\u{13442}", "\u{16fe4}", "\u{1d159}", "\u{e0100}",
]

test "no kind of space or invisible character tells two people apart" {
  for blank in blanks {
    expect namesake_key("佐藤{blank}健", "鉄鋼") == namesake_key("佐藤 健", "鉄鋼")
    expect namesake_key("{blank}佐藤 健{blank}", "鉄{blank}鋼") == namesake_key("佐藤 健", "鉄鋼")
    expect namesake_key("佐藤 健", blank) == namesake_key("佐藤 健", "")
    expect namesake_key("か{blank}\u{3099}く", "") == namesake_key("がく", "")
  }
}

test "a blank makes no difference, wherever it's put" (start: Text, end: Text, other: Text) {
  for blank in blanks {
    expect namesake_key("{start}{blank}{end}", other) == namesake_key("{start}{end}", other)
    expect namesake_key(other, "{start}{blank}{end}") == namesake_key(other, "{start}{end}")
  }
}

test "nor does case, width or typing the department as part of the name" {
  expect namesake_key("ＫＥＮ sato", "STEEL") == namesake_key("Ken Sato", "Steel")
  expect namesake_key("ｹﾝｼﾞ", "") == namesake_key("ケンジ", "")
  expect namesake_key("佐藤 健 · 鉄鋼", "") == namesake_key("佐藤 健", "鉄鋼")
}

test "people who can be told apart have different keys" {
  keys = [
    namesake_key("佐藤 健", "鉄鋼"),
    namesake_key("佐藤 健", "食品"),
    namesake_key("佐藤 健", ""),
    namesake_key("佐藤 健 (2)", "鉄鋼"),
    namesake_key("佐藤 健", "一課"),
    namesake_key("佐藤 健一", "課"),
    namesake_key("かく", ""),
    namesake_key("がく", ""),
  ]
  expect Set.of(keys).size == keys.size
}
