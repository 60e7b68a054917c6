// Rows for the tests that build a State by hand.
import time
import ../scenes { of_customer }
import ./records { Certificate, Reference }

pub const now = Moment.epoch()

// One of Acme's, on this standard under each of the certificates that it cites.
pub fn certificate_citing(cited: [Str], issued_by: Str = "me", standard: Str = "s") -> Certificate {
  Certificate {
    subject: of_customer("acme"),
    measurement: "1 mm",
    unit: "mm",
    contributions: [],
    references: cited.map(id => Reference {
      standard,
      name: "block",
      certificate: id,
      uncertainty: 0,
    }),
    uncertainty: 0,
    outside: none,
    corrects: none,
    valid_until: time.date(now),
    issued_at: now,
    issued_by,
  }
}
