// Whether people can create their own accounts. They can't, since a stranger's verdict would be
// final, so an admin invites each of them.
pub const anyone_may_join = false
