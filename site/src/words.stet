// Words and dates that several screens use.
import locale
import messages

table Say            | text: Literal? {
  points(count: Int) | `{count, plural, one {# point} other {# points}}`
}

Say is translated

pub fn points_text(count: Int) -> Text { say(:points(count)) }

// Dates are Japan's for every reader, so that they agree with the periods of the totals.
pub fn japan_date(at: Moment) -> Text { locale.moment_date(at, zone: "Asia/Tokyo") }
