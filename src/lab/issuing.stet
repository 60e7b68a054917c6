// Issuing certificates.
import time { Date }
import server/saved_state { Tx }
import ./access
import ./records { Certificate, Contribution, Measurement, Outside, Unit }
import ./refusals { Refusal }
import ./state { State }
import ./uncertainty { Uncertainty }

// What a manager copies from another lab's certificate.
pub data OutsideDraft {
  outside: Outside,
  measurement: Measurement,
  unit: Unit,
  uncertainty: Uncertainty,
  valid_until: Date,
}

// Returns the new certificate and its id. This starts a new chain, whatever was wrong with the
// standard's old one, so a technician may not do it.
pub fn record_outside(
  edit state: State,
  edit tx: Tx,
  standard: Str,
  draft: OutsideDraft,
) -> (Text, Certificate) {
  access.permit(tx.role, :record_outside)
  certificate = Certificate {
    subject: :standard(standard),
    measurement: draft.measurement,
    unit: draft.unit,
    contributions: [Contribution { source: draft.outside.lab, uncertainty: draft.uncertainty }],
    uncertainty: draft.uncertainty,
    outside: draft.outside,
    valid_until: draft.valid_until,
    issued_at: tx.now,
    issued_by: tx.user_id,
  }

  (save(edit state, edit tx, certificate), certificate)
}

// Returns the certificate's id.
fn save(edit state: State, edit tx: Tx, certificate: Certificate) -> Text {
  if certificate.valid_until < time.date(tx.now) { fail Refusal { reason: :already_expired } }

  id = tx.new_id()
  match certificate.subject {
    :standard(standard_id) => {
      var standard = state.standards.get(standard_id)
        else fail Refusal { reason: :unknown_standard, about: standard_id }
      standard.certificate = id
      state.standards.put(standard_id, standard)
    }
  }

  state.certificates.insert(id, certificate)
  id
}
