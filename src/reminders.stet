// Reminds a recipient once, by email, of a commendation that's still waiting after a week.
import server/backend { Tx }
import server/jobs
import ./colleague_mail
import ./mail_settings { Mailer }
import ./state { database, Reminder, State }

const delay = 168h

// A job holds the commendation's id.
data ReminderMails {}
ReminderMails is jobs.Queue { name = "reminder_mails" }

// Call this in the change that posts the commendation.
pub fn schedule(edit db: State, tx: Tx, recipient_id: Str, commendation_id: Str) {
  is_invited = tx.members.get(recipient_id)?.invited == true
  due_at = if is_invited { none } else { some(tx.now + delay) }
  db.reminders.insert((recipient_id, commendation_id), Reminder { due_at })
}

// Call this in the change in which someone accepts their invitation. Resetting a password is the
// same change, so a reminder that has a time keeps it.
pub fn start_held(edit db: State, tx: Tx) {
  for key in db.reminders.all().under(tx.user_id).keys() {
    if db.reminders.get(key) is some(reminder) and reminder.due_at is none {
      db.reminders.put(key, Reminder { due_at: tx.now + delay })
    }
  }
}

// Call this before someone is let back in. Otherwise a reminder that fell due while they were away
// could still be sent, if the server had only just restarted and hadn't come to it.
pub fn settle_all_due(edit db: State, edit tx: Tx, person_id: Str) {
  for key in db.reminders.all().under(person_id).keys() { settle_if_due(edit db, edit tx, key) }
}

// Once its time has come a reminder is used up, whether or not it's sent.
fn settle_if_due(edit db: State, edit tx: Tx, key: (Text, Text)) {
  claim before queue_mail(_, _, id) {
    id == key.1
      and (old db).reminders.row(key)?.due_at is some(due_at)
      and due_at <= (old tx).now
      and (old db).commendations.row(id) is some(saved)
      and (old db).is_waiting(saved)
  }

  due_at = db.reminders.get(key)?.due_at else return
  if tx.now < due_at { return }
  db.reminders.remove(key)
  (recipient_id, id) = key
  if db.commendations.get(id) is some(saved) and db.is_waiting(saved) {
    queue_mail(edit tx, recipient_id, id)
  }
}

fn queue_mail(edit tx: Tx, recipient_id: Str, commendation_id: Text) {
  ReminderMails {}.add(edit tx, recipient_id, commendation_id)
}

// These two run until the server stops.
pub fn queue_when_due() {
  jobs.when_due(database, db => db.reminders.times(it => it.due), settle_if_due)
}

// `account_mail.send_links` logs what's wrong with the settings.
pub fn send_queued() {
  (mailer, site_url) = (mail_settings.mailer(), mail_settings.site_url()) catch _ { return }
  ReminderMails {}.run_calls(database, :one_peer, job => send(mailer, site_url, job))
}

// If this fails, it's called again later. By then the commendation may have stopped waiting.
fn send(mailer: Mailer, site_url: Href, job: jobs.Job<Text>) {
  claim before colleague_mail.send(_, person_id, _, _, _) {
    last still_waiting(_, job.value) returned some(waiting) and waiting.0 == person_id
  }

  (recipient_id, title) = still_waiting(database.state(), job.value) else return
  link: Href = "{site_url}/commendations/{job.value}"
  subject = "表彰のポイントについてのご案内 / A reminder about your commendation"

  // The key lets a mailbox drop a second copy, as after a crash.
  colleague_mail.send(mailer, recipient_id, subject, letter(title, link), job.idempotency_key)
}

// Returns its recipient's id and its title.
fn still_waiting(db: State, id: Str) -> (Text, Text)? {
  claim (result is not none) == (db.commendations.row(id) is some(saved) and db.is_waiting(saved))
  claim if result is some((recipient_id, title)) {
    db.commendations.row(id) is some(saved)
      and recipient_id == saved.diagram.shares[0].person_id
      and title == saved.title
  }

  saved = try db.commendations.get(id)
  if db.is_waiting(saved) { (saved.diagram.recipient().person_id, saved.title) } else { none }
}

// The server doesn't know which language the reader prefers, so this has both.
fn letter(title: Str, link: Href) -> Text {
  """
    先日の表彰、あらためておめでとうございます。
    Congratulations again on your commendation.

    {title}

    支えてくれた方がいらっしゃれば、お手すきの際にポイントを分けてみませんか。
    「100ポイントすべて残す」を選んでいただいても構いません。このご案内は今回限りです。
    If someone helped you, please pass some points on when you have a moment.
    You're also welcome to choose "Keep all 100". This is the only reminder.
    {link}

    """
}
