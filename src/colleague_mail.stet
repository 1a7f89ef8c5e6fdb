// Sends a mail of thanks or a reminder to someone who has an account.
import error
import smtp
import server/jobs
import server/mail
import server/members
import ./mail_settings { Mailer }
import ./state { database }

// Mails that have the same `key` count as copies, unless it's empty.
pub fn send(mailer: Mailer, person_id: Str, subject: Str, text: Str, key: Str = "") {
  // Whatever is in a queue, nothing goes to someone who hasn't accepted, or who has left.
  claim before mail.try_send(_, _) {
    last members.Members.get(_, person_id) returned some(account)
      and not account.invited
      and not account.disabled
  }

  member = database.members().get(person_id) else return
  if member.disabled or member.invited { return }

  address = smtp.Address.parse_international(member.name)
    else fail jobs.give_up(error.other("the account's address can't be mailed"))
  message = smtp.Mail {
    sender: smtp.Mailbox { name: "Pass the Thanks Along", address: mailer.sender },
    to: [smtp.Mailbox { name: "", address }],
    subject,
    text,
  }

  with mail.Transport = mailer.relay { jobs.require_sent(mail.try_send(key, message)) }
}
