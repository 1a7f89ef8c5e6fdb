// Whether people can create their own accounts. Commendations name customers and deals, so a head
// or an admin invites each colleague instead.
pub const anyone_may_join = false
