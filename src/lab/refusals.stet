// Why a certificate can't be issued. A reason's name is the error code that the client gets.

pub table Reason   | status: u16 | message: Str {
  unknown_standard | 422         | "There is no such standard."
  already_expired  | 422         | "valid_until is in the past."
}

// `about` is the id of the standard, customer or certificate that's at fault, if one is.
pub data Refusal { reason: Reason, about: Text? = none }
