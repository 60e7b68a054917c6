// The rows that the lab keeps. A row's id is its key in state.stet, and isn't repeated here.

pub type Name = Text where not it.is_blank() and it.size <= 200, "must be 1 to 200 bytes of text"

// `level` is the role as the server library knows it.
pub table Role | level: Int {
  customer     | 0
  technician   | 1
  manager      | 2
}

// A technician or a customer. Managers come from a setting, so no request can make one.
pub data Person { name: Name, role: Role, token_hash: Text? } where role is not :manager

// One of the lab's reference standards.
pub data Standard { name: Name }
