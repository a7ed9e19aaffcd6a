// Whether people can create their own accounts. Anyone who has one sees the whole board, so a lead
// has to invite each of them.
pub const anyone_may_join = false
