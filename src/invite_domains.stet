// The mail domains that an invitation may go to, since commendations name customers. They're in the
// setting INVITE_DOMAINS, with commas between them. If it lists none, any domain will do.
import calls
import settings
import unicode

pub data InviteDomains { names: List<Text> }

// `settings.list` only trims ASCII, and a Japanese keyboard types a wide space.
pub fn from_settings() -> InviteDomains {
  listed = settings.list("INVITE_DOMAINS") else []
  InviteDomains {
    names: listed.map(name => Text(unicode.trim(name))).filter(name => not name.is_empty()),
  }
}

// A subdomain has to be listed too.
pub fn InviteDomains.check(self, address: Str) {
  domain = address.cut('@').1 else ""
  if @names.is_empty() or @names.any(name => unicode.equals_no_case(name, domain)) { return }

  fail calls.invalid(
    `Invitations can go only to addresses at these domains: {domains}`,
    field: "email",
  ).with_value("domains", @names.join(", "))
}
