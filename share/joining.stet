// Whether people can create their own accounts. They then wait for the director to give them a
// role. If not, the director has to invite each of them.
pub const anyone_may_join = true
