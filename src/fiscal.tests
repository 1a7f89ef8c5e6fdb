fn moment(text: Str) -> Moment { time.parse(text) else panic("it's written out correctly") }

test "a year and its halves begin at midnight in Japan" {
  (first, second) = (Period { year: 2026, half: :first }, Period { year: 2026, half: :second })
  expect year_of(moment("2026-03-31T23:59:59+09:00")) == 2025
  expect first.includes(moment("2026-04-01T00:00:00+09:00"))
  expect first.includes(moment("2026-09-30T23:59:59+09:00"))
  expect second.includes(moment("2026-10-01T00:00:00+09:00"))
  expect second.includes(moment("2027-03-31T23:59:59+09:00"))
  expect year_of(moment("2027-04-01T00:00:00+09:00")) == 2027
}

test "any moment is in one year, and in just one of its halves" (seconds: u32) {
  at = Moment.epoch() + 1s * Int(seconds)
  year = year_of(at)
  expect Period {}.includes(at) and Period { year }.includes(at)
  expect not Period { year: year + 1 }.includes(at)
  expect Half.all.count(half => Period { year, half }.includes(at)) == 1
}
