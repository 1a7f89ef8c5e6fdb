// Tells people by email that points have reached them, since a clerk may have no other reason to
// open the app.
import json { Json }
import server/backend { Tx }
import server/jobs
import ./colleague_mail
import ./directory { colleague }
import ./mail_settings { Mailer }
import ./state { database, HeldMail, State }

data Thanked { commendation_id: Text, person_id: Text }
Thanked is Json { is_saved = true }

data ThanksMails {}

ThanksMails is jobs.Queue {
  name = "thanks_mails"
  Value = Thanked
}

// Call this in the change that gives them the points. An invited address may be a mistyped one, so
// its mail is held until the invitation is accepted.
pub fn queue(edit db: State, edit tx: Tx, commendation_id: Str, person_id: Str) {
  if tx.members.get(person_id)?.invited == true {
    db.held_mails.put((person_id, commendation_id), HeldMail {})
  } else {
    ThanksMails {}.add(edit tx, person_id, Thanked { commendation_id, person_id })
  }
}

// Call this in the change in which they accept their invitation.
pub fn release_held(edit db: State, edit tx: Tx, person_id: Str) {
  for key in db.held_mails.all().under(person_id).keys() {
    db.held_mails.remove(key)
    ThanksMails {}.add(edit tx, person_id, Thanked { commendation_id: key.1, person_id })
  }
}

// Runs until the server stops. `account_mail.send_links` logs what's wrong with the settings.
pub fn send_queued() {
  (mailer, site_url) = (mail_settings.mailer(), mail_settings.site_url()) catch _ { return }
  ThanksMails {}.run_calls(database, :one_peer, job => send(mailer, site_url, job.value))
}

// If this fails, it's called again later. By then the commendation may have been withdrawn, or the
// person may have left.
fn send(mailer: Mailer, site_url: Href, thanked: Thanked) {
  text = letter(site_url, thanked.commendation_id, thanked.person_id) else return
  subject = "感謝のポイントが届きました / You've been thanked"
  colleague_mail.send(mailer, thanked.person_id, subject, text)
}

// The server doesn't know which language the reader prefers, so this has both.
fn letter(site_url: Href, commendation_id: Str, person_id: Str) -> Text? {
  db = database.state()
  commendation = try db.commendations.get(commendation_id)
  at = commendation.diagram.position_of(person_id) else panic("a pass is never undone")
  share = commendation.diagram.shares[at]
  giver = colleague(db, share.giver_id)
  link: Href = "{site_url}/commendations/{commendation_id}"
  """
    {giver.name}さんから{share.received}ポイントが届きました。
    {giver.name} gave you {share.received.with_noun("point", "points")}.

    {commendation.title}

    {share.note}

    支えてくれた方がいれば、ポイントを分けられます。
    If someone helped you, you can pass some on.
    {link}

    """
}
