// Each account has one role. An export that takes `Staff` in place of `User` is for supervisors.
pub table Role | label: Str {
  worker       | "Intake worker"
  supervisor   | "Supervisor"
}

// An account saves its role as a rank. The gap is for roles that are added later, since a saved
// rank can't change its meaning.
pub table Role.rank(self) -> Int {
  :worker     => 0
  :supervisor => 5
}

pub fn with_rank(rank: Int) -> Role {
  if rank >= Role.supervisor.rank() { :supervisor } else { :worker }
}
