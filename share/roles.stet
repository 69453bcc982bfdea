// Each account has one role, which is saved as its rank (`user.role`). A higher role doesn't
// include the lower ones, so access.stet says what each may do. Only managers count as `Staff`.

pub table Role | label: Str {
  fitter       | "Fitter"
  foreman      | "Foreman"
  designer     | "Designer"
  manager      | "Manager"
}

// The gap is for roles that are added later, since a saved rank can't change its meaning.
pub table Role.rank(self) -> Int {
  :fitter   => 0
  :foreman  => 1
  :designer => 2
  :manager  => 5
}

pub table with_rank(rank: Int) -> Role {
  1    => :foreman
  2    => :designer
  5    => :manager
  else => :fitter
}

claim every role: Role { with_rank(role.rank()) == role }
