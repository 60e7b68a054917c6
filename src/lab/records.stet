// The rows that the lab keeps. A row's id is its key in state.stet, and isn't repeated here.
import json { Json }
import time { Date }
import ./uncertainty { Uncertainty }

pub type Name = Text where not it.is_blank() and it.size <= 200, "must be 1 to 200 bytes of text"

// `level` is the role as the server library knows it.
pub table Role | level: Int {
  customer     | 0
  technician   | 1
  manager      | 2
}

// A technician or a customer. Managers come from a setting, so no request can make one.
pub data Person { name: Name, role: Role, token_hash: Text? } where role is not :manager

// One of the lab's reference standards.
pub data Standard {
  name: Name,
  certificate: Text? = none,      // the one that new work relies on
  last_good_check: Text? = none,  // the latest pass that isn't withdrawn
  is_in_service: Bool = true,     // false from a failed check until a good one
}

// Units are compared exactly as they're spelled, and are never converted.
pub type Unit = Text where not it.is_blank() and it.size <= 40, "must be 1 to 40 bytes of text"

// What was measured, in the technician's words. Nothing is worked out from it.
pub type Measurement = Text
  where not it.is_blank() and it.size <= 4_000, "must be 1 to 4,000 bytes of text"

pub data Contribution { source: Name, uncertainty: Uncertainty }

// A standard that was used, as it stood that day. A later certificate for it changes nothing here.
pub data Reference { standard: Text, name: Name, certificate: Text, uncertainty: Uncertainty }

// What a certificate is for: one of the lab's own standards, or a customer's instrument.
pub type Subject = standard(OwnStandard) | instrument(Instrument)
pub Subject is Json { tag = :member("kind") }

pub data OwnStandard { standard: Text }
pub data Instrument { customer: Text, description: Name }

// Another lab's certificate for one of our standards. Every chain begins with one of these.
pub data Outside { lab: Name, number: Name }

// It never changes once it's issued. It's in date until the end of `valid_until`, in UTC.
pub data Certificate {
  subject: Subject,
  measurement: Measurement,
  unit: Unit,
  contributions: List<Contribution>,
  references: List<Reference>,
  uncertainty: Uncertainty,
  outside: Outside?,
  corrects: Text?,
  valid_until: Date,
  issued_at: Moment,
  issued_by: Text,
  measured_again: Bool? = none,  // Ask `kind` what this means.
}

// How a certificate stands to the one that it corrects.
pub type Kind =
  // It corrects nothing.
  | fresh
  // A technician measured again, on the standards as they stood that day.
  | remeasurement
  // A technician wrote this original's measurement down again, and used no standard.
  | amendment(Str)
  // It corrects an outside certificate, or was stored before there were amendments.
  | other_correction

pub fn Certificate.kind(self) -> Kind {
  original = @corrects else return :fresh
  measured_again = @measured_again else return :other_correction
  if measured_again { :remeasurement } else { :amendment(original) }
}

// The next two are for claims and the store's rules, which check the code that calls `kind`. They
// read the fields for themselves, so that one slip can't change both sides.

// The original, if this is an amendment.
internal fn Certificate.amends(self) -> Text? {
  if @measured_again == false { @corrects } else { none }
}

internal fn Certificate.is_remeasurement(self) -> Bool {
  @corrects is not none and @measured_again == true
}

// The standard's id or the customer's, which its certificates are listed under.
pub fn Subject.id(self) -> Str {
  match self {
    :standard(own) => own.standard
    :instrument(instrument) => instrument.customer
  }
}

pub type Note = Text where it.size <= 2_000, "can be at most 2,000 bytes"
pub type Outcome = passed | failed

// A periodic check of a standard. It never changes once it's recorded.
pub data Check {
  standard: Text,
  outcome: Outcome,
  note: Note,
  checked_at: Moment,
  checked_by: Text,
  certificates_flagged: Int,
  withdraws: Text? = none,  // a pass that this failure says was a mistake
}

// Whether the certificate turned out to be sound, or really was affected.
pub type Decision = cleared | upheld

pub type Justification = Text
  where not it.is_blank() and it.size <= 2_000, "must be 1 to 2,000 bytes of text"

pub data Review {
  decision: Decision,
  reason: Justification,
  reviewed_at: Moment,
  reviewed_by: Text,
}

// A customer's own has no note.
pub data Acknowledgement { by: Text, at: Moment, note: Justification? }
pub Acknowledgement is Json { writes_null = true }

// A flag's certificate and check.
pub type FlagKey = (Text, Text)

// The doubt that one failed check casts on one certificate. Both are named in its key.
pub data Flag {
  standard: Text,
  raised_at: Moment,
  review: Review? = none,
  acknowledgement: Acknowledgement? = none,
}

// Whether it still counts against its certificate.
pub fn Flag.stands(self) -> Bool { @review?.decision != :cleared }
