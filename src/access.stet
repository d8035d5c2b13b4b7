// Who may see and do what. Queries and mutations get their rows from these functions, and don't
// test the user themselves.
import calls
import server/backend { User }
import ./roles { Role }

// A family that has been let in, which may also be a coordinator's. Only this module can make one,
// so a function that takes a Member can't be called for a visitor.
pub check Member { pub readonly id: Text }

pub fn member(user: User) -> Member {
  claim succeeds == (user.role >= Role.family.rank())
  claim if succeeds { result.id == user.id }

  if user.role < Role.family.rank() {
    fail calls.forbidden("This is only for families. Ask a coordinator to let you in.")
  }

  Member { id: user.id }
}

// What the page should offer someone.
pub data Rights { may_farm: Bool, may_coordinate: Bool, may_give_roles: Bool }

pub fn rights(user: User?) -> Rights {
  rank = user?.role else Role.visitor.rank()
  Rights {
    may_farm: rank >= Role.family.rank(),
    may_coordinate: rank >= Role.coordinator.rank(),
    may_give_roles: rank >= Role.admin.rank(),
  }
}
