// Why a certificate can't be issued. A reason's name is the error code that the client gets.

pub table Reason       | status: u16 | message: Str {
  unknown_standard     | 422         | "There is no such standard."
  unknown_customer     | 422         | "There is no such customer."
  unknown_original     | 422         | "There is no such certificate to correct."
  not_a_correction     | 422         | "measured_again is only for a correction."
  wrong_original       | 422         | "The original is for someone else, or from another lab."
  already_corrected    | 409         | "That certificate has been corrected. Correct its correction."
  different_instrument | 422         | "Measuring again needs the original's exact description."
  different_standards  | 422         | "An amendment has to name its original's standards."
  later_date           | 422         | "An amendment can't move a standard's valid_until later."
  unit_mismatch        | 422         | "A standard's certificate is in another unit."
  too_large            | 422         | "The combined uncertainty is over 1,000,000,000."
  uncertified_standard | 409         | "A standard has no certificate yet."
  failed_standard      | 409         | "A standard failed its latest check."
  circular_chain       | 409         | "The chain leads back to the standard that's being calibrated."
  flagged_chain        | 409         | "A certificate in the chain is flagged."
  corrected_chain      | 409         | "A certificate in the chain has since been corrected."
  expired_chain        | 409         | "A certificate in the chain has expired."
  already_expired      | 422         | "valid_until is in the past."
}

// `about` is the id of the standard, customer or certificate that's at fault, if one is.
pub data Refusal { reason: Reason, about: Text? = none }
