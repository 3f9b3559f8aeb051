// Each account has one role, which is saved as its rank (`user.role`).

pub type Role = holder | dockhand | manager

// The gap is for roles that are added later, since a saved rank can't change its meaning.
pub table Role.rank(self) -> Int {
  :holder   => 0
  :dockhand => 1
  :manager  => 5
}

pub fn with_rank(rank: Int) -> Role {
  claim every role: Role {
    if rank == role.rank() { result == role }
  }

  if rank >= Role.manager.rank() { return :manager }
  if rank >= Role.dockhand.rank() { :dockhand } else { :holder }
}
