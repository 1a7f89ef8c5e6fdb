// What heads and admins do to other people's accounts. Each can change those of a lower rank, and
// admins can also demote or disable each other. Nobody can change their own, so an admin is always
// left.
//
// Nothing here sets a password, or the address of someone who has accepted their invitation, since
// whoever can do that can sign in as them. People choose their own passwords, by a link that's
// mailed to them.
import calls { CallError, Edit }
import fields
import settings { Given }
import server/backend { After, Staff, Tx }
import server/members
import server/password_reset
import ./access
import ./account_mail
import ./blank_text { is_all_blank }
import ./directory { Profile }
import ./invite_domains { InviteDomains }
import ./reminders
import ./roles
import ./roles { Role }
import ./state { database, Person, State }

// If the role went to whoever joined first, a stranger could take over a new server. If no admin
// can sign in, a new ADMIN_EMAIL adds another, who can then disable the old ones.
pub fn add_first_admin() {
  members.add_admin_from_env_with(
    "ADMIN_EMAIL",
    "ADMIN_PASSWORD",
    database,
    Role.admin.rank(),
    (draft, admin) => directory.add_admin(edit draft.state, admin.id),
  )
}

pub data Account {
  key id: Text,
  profile: Profile,
  email: Text,
  role: Role,
  is_invited: Bool,
  is_disabled: Bool,
  may_change: Bool,
}

pub Account is fields.Fields

export query list(staff: Staff) -> List<Account> {
  db = database.state()
  database.members().list().items.filter_map(member => Account {
    id: member.id,
    profile: Profile(try db.people.get(member.id)),
    email: member.name,
    role: roles.with_rank(member.role),
    is_invited: member.invited,
    is_disabled: member.disabled,
    may_change: member.role < staff.role
      or (member.role == staff.role and staff.role >= Role.admin.rank() and member.id != staff.id),
  })
}

// Mails a link to this address, and adds a member for it unless it's already invited.
fn send_invitation(staff: Staff, edit tx: Tx, address: Str) -> members.Member {
  claim before password_reset.invite(_, invited, _, _) {
    InviteDomains.check(_, invited) returned _
  }

  Given<InviteDomains>.get().check(address)
  password_reset.invite(edit tx, address, members.as_staff(staff), database)
}

fn already_invited() -> CallError {
  calls.invalid(
    "That address has already been invited. You can send its invitation again from the list.",
    field: "email",
  )
}

// Adds a member, and mails them a link. Checking the mail settings needs a port, which a
// transaction can't use. So this returns `After`, and Invitation's `save` is the transaction.
export mutation invite(
  _: Staff,
  profile: Profile,
  email: Text,
  role: Role,
) -> After<Invitation, ()> {
  account_mail.check_can_send()
  After(Invitation { profile, email, role })
}

data Invitation { profile: Profile, email: Text, role: Role }

Invitation is backend.Change {
  fn save(self, staff: Staff, edit db: State, edit tx: Tx) {
    // An entry that's already there may have been thanked, so it's left just as it is.
    claim if succeeds {
      every id: Text {
        if (old db).people.row(id) is some(person) { db.people.row(id) == some(person) }
      }
    }

    // The new entry is nobody's namesake.
    claim if succeeds {
      every id: Text {
        if (old db).people.row(id) is none and db.people.row(id)?.chosen_by() is some(key) {
          every other_id: Text {
            other_id == id or db.people.row(other_id)?.chosen_by() != key
          }
        }
      }
    }

    // Nor is its name blank.
    claim if succeeds {
      every id: Text {
        if (old db).people.row(id) is none and db.people.row(id) is some(person) {
          not is_all_blank(person.name)
        }
      }
    }

    if @role is not :member { roles.check_at_least(staff.role, :admin) }
    member = send_invitation(staff, edit tx, @email)
    if db.people.has(member.id) { fail already_invited() }
    members.set_role(edit tx, member.id, @role.rank(), members.as_staff(staff), database)
    directory.save(edit db, member.id, @profile.to_new_person())
  }
}

// Mails a new link to someone who hasn't accepted, and ends their old one.
export mutation invite_again(_: Staff, id: Text) -> After<ResentInvitation, ()> {
  account_mail.check_can_send()
  After(ResentInvitation { id })
}

data ResentInvitation { id: Text }

ResentInvitation is backend.Change {
  fn save(self, staff: Staff, edit _db: State, edit tx: Tx) {
    member = tx.members.get(@id) else fail calls.not_found("That person isn't in the directory.")
    _ = send_invitation(staff, edit tx, member.name)
  }
}

// This is a record so that a refusal can name its field, as an invitation's does.
pub data Address { email: Text }

// Moves an invitation that was mistyped to the right address, and ends the old one's links. Points
// and waiting mail go by the account's id, so they stay with it.
export mutation correct_address(
  _: Staff,
  id: Text,
  change: Edit<Address>,
) -> After<AddressCorrection, Address> {
  account_mail.check_can_send()
  After(AddressCorrection { id, change })
}

data AddressCorrection { id: Text, change: Edit<Address> }

AddressCorrection is backend.Change {
  fn save(self, staff: Staff, edit _db: State, edit tx: Tx) -> Address {
    // Only an admin changes an address, and only of someone who hasn't accepted and hasn't left.
    claim before members.set_name(_, id, _, _, _) {
      (old tx).role >= Role.admin.rank()
        and last members.Members.get(_, id) returned some(account)
        and account.invited
        and not account.disabled
    }

    // It moves no points, and leaves every entry and waiting mail as it is.
    claim identical(_db, old _db)

    roles.check_at_least(tx.role, :admin)
    member = tx.members.get(@id) else fail calls.not_found("That person isn't in the directory.")
    if not member.invited {
      fail calls.invalid("They've accepted their invitation, so their address can't be changed.")
    }

    if member.disabled { fail calls.invalid("That person has left the company.") }
    address = @change.over(Address { email: member.name }).email
    Given<InviteDomains>.get().check(address)
    if tx.members.by_name(address) is some(holder) and holder.invited and not holder.disabled {
      fail already_invited()
    }

    // `as_staff` wouldn't cover someone who was invited to be an admin.
    members.set_name(edit tx, @id, address, members.allowed_by_app(), database)
    Address { email: send_invitation(staff, edit tx, address).name }
  }
}

// Removes someone who hasn't accepted, which ends their link and frees their address.
export mutation withdraw(staff: Staff, edit db: State, edit tx: Tx, id: Text) {
  if db.is_in_a_diagram(id) {
    fail calls.invalid("They've already been thanked, so mark them as having left instead.")
  }

  members.withdraw_invitation(edit tx, id, members.as_staff(staff), database)
  db.people.remove(id)
}

export mutation set_role(staff: Staff, edit _db: State, edit tx: Tx, id: Text, role: Role) {
  roles.check_at_least(staff.role, :admin)
  members.set_role(edit tx, id, role.rank(), members.as_staff(staff), database)
}

// For someone who has left. They're signed out and can't sign in, and their rows stay.
export mutation set_disabled(
  staff: Staff,
  edit db: State,
  edit tx: Tx,
  id: Text,
  is_disabled: Bool,
) {
  if is_disabled {
    members.disable(edit tx, id, members.as_staff(staff), database)
  } else {
    reminders.settle_all_due(edit db, edit tx, id)
    members.enable(edit tx, id, members.as_staff(staff), database)
  }

  directory.save(edit db, id, Person { ..access.person(db, id), has_left: is_disabled })
}
