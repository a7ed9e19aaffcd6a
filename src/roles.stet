// Each account has one role, which is saved as its rank (`user.role`). An export that takes `Staff`
// in place of `User` is only for leads. access.stet says what each role may do.

pub type Role = head | developer | lead

// The gap is for roles that are added later, since a saved rank can't change its meaning.
pub table Role.rank(self) -> Int {
  :head      => 0
  :developer => 1
  :lead      => 5
}

// The rules and access.stet both go by these, so only this would notice if one were changed. An
// account's rank is saved, and a new account's is 0.
claim Role.head.rank() == 0 and Role.developer.rank() == 1 and Role.lead.rank() == 5

pub fn with_rank(rank: Int) -> Role {
  if rank >= Role.lead.rank() { return :lead }
  if rank >= Role.developer.rank() { :developer } else { :head }
}
