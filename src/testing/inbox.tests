// Reading the mail that the server has sent.
import server/scenarios { Checkpoint, becomes_true, last_as_reply }

// A *login* says whose address is meant: "Clerk 10" is clerk10@example.com. A whole address stands
// for itself.
pub fn address_of(login: Str) -> Text {
  if login.has('@') { login } else { "{login.lower_ascii().replace(" ", "")}@example.com" }
}

pub fn mails_to(login: Str, since: Checkpoint) -> List<Text> {
  since.outgoing_calls("MAIL {address_of(login)}").map(call => copy last_as_reply([call]).body)
}

pub fn reminders_to(login: Str, since: Checkpoint) -> List<Text> {
  mails_to(login, since).filter(mail => mail.contains("This is the only reminder."))
}

// Waits for a mail to them, and returns the code at the end of the newest one's link.
pub fn mailed_code(login: Str, since: Checkpoint) -> Text {
  expect becomes_true(20s, () => not mails_to(login, since).is_empty())
  newest = copy mails_to(login, since).last() else never
  Text(newest.lines()[0].cut('#').1 else panic("it should begin with a link"))
}
