// Each account has one role, which is saved as its rank (`user.role`). An export that takes `Staff`
// in place of `User` is for coordinators alone.
pub table Role | label: Str    | rank: Int {
  officer      | "Officer"     | 0
  coordinator  | "Coordinator" | 5
}

pub fn with_rank(rank: Int) -> Role {
  if rank >= Role.coordinator.rank { :coordinator } else { :officer }
}
