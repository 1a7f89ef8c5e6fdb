// Giving a scene its people, and finding them again. `Server.FILE.NAME(…)` makes the call that the
// page would. A client's `send` sends it and returns the result, or fails as it would on the page.
// `post_call` returns the whole reply.
import calls { Edit }
import server/scenarios { TestClient, anonymous, as_user, checkpoint }
import ../account
import ../directory { Chosen, Profile }
import ../people { Account }
import ../reset
import ../roles { Role }
import ./inbox { address_of, mailed_code }

// The settings in `play` add an admin, who is `signed_in("admin")`.
pub fn signed_in(login: Str) -> TestClient {
  signing_in = Server.account.sign_in(address_of(login), "a-password")
  as_user(login.lower_ascii()).with_login(anonymous().post_call(signing_in))
}

// Returns someone whom the admin has invited, and who has accepted and signed in.
pub fn hire(
  name: Str,
  role: Role = :member,
  department: Str = "",
  login: Str? = none,
) -> TestClient {
  accept(send_invitation(signed_in("admin"), Profile { name, department }, role, login else name))
  signed_in(login else name)
}

// Someone who can be thanked, but hasn't accepted. `code` is from the link that they were mailed.
pub data Invitee { id: Text, code: Text }

// Their name is their login too, unless another is given.
pub fn invite(
  staff: TestClient,
  name: Str,
  role: Role = :member,
  department: Str = "",
  login: Str? = none,
) -> Invitee {
  code = send_invitation(staff, Profile { name, department }, role, login else name)
  Invitee { id: id_of(staff, login else name), code }
}

// Returns the code that was mailed.
fn send_invitation(staff: TestClient, profile: Profile, role: Role, login: Str) -> Text {
  since = checkpoint()
  staff.send(Server.people.invite(profile, address_of(login), role))
  mailed_code(login, since)
}

// Uses the link in an invitation, or one for a forgotten password.
pub fn accept(code: Str, password: Str = "a-password") {
  anonymous().send(Server.reset.set_password(code, password))
}

// Goes through "Forgot your password?".
pub fn reset_password(login: Str, password: Str = "a-password") {
  since = checkpoint()
  anonymous().send(Server.reset.send_link(address_of(login)))
  accept(mailed_code(login, since), password)
}

// Gives someone this name and department, whatever they have now.
pub fn correct_entry(staff: TestClient, id: Str, name: Str, department: Str = "") {
  change = Edit.of(account_of(staff, id).profile, Profile { name, department })
  _ = staff.send(Server.directory.correct(id, change))
}

pub fn own_id(user: TestClient) -> Text { copy user.send(Server.account.me()).id }

// This also finds someone who can't sign in.
pub fn id_of(staff: TestClient, login: Str) -> Text {
  everyone = staff.send(Server.people.list())
  copy (everyone.first_where(it => it.email == address_of(login)) else panic("not listed")).id
}

// Returns them as a form would show them now.
pub fn as_chosen(user: TestClient) -> Chosen {
  me = user.send(Server.account.me())
  Chosen { person_id: me.id, name: me.profile.name, department: me.profile.department }
}

// The same, for someone who can't sign in.
pub fn chosen(staff: TestClient, id: Str) -> Chosen {
  Profile { name, department } = account_of(staff, id).profile
  Chosen { person_id: id, name, department }
}

fn account_of(staff: TestClient, id: Str) -> Account {
  staff.send(Server.people.list()).first_where(it => it.id == id) else panic("not listed")
}
