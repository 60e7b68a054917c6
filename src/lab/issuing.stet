// Issuing certificates.
import error
import json { Json }
import time { Date }
import server/saved_state { Tx }
import ./access
import ./amending
import ./chain
import ./records {
  Certificate, Contribution, Measurement, Name, Outside, OwnStandard, Reference, Role, Subject,
  Unit,
}
import ./refusals { Refusal }
import ./state { State }
import ./uncertainty { Uncertainty }

pub type Contributions = List<Contribution> where it.size <= 100, "can have at most 100 items"

// A standard that was named twice would have its uncertainty counted twice.
pub type StandardIds = List<Text>
  where 1 <= it.size <= 50 and Set.of(it).size == it.size, "must name 1 to 50 different standards"

// What a technician supplies. The contributions leave out the standards' own uncertainties. Leaving
// out `measured_again` is the same as sending false.
pub data Draft is Json {
  subject: Subject,
  measurement: Measurement,
  unit: Unit,
  contributions: Contributions,
  standards: StandardIds,
  valid_until: Date,
  corrects: Text?,
  measured_again: Bool?,
}

spec fn Draft.says_measured_again(self) -> Bool { @measured_again == true }

// The original, if this asks for an amendment.
spec fn Draft.amends(self) -> Text? {
  if @says_measured_again() { none } else { @corrects }
}

internal spec fn states_its_doubt(certificate: Certificate) -> Bool {
  uncertainty.is_combination(
    certificate.uncertainty,
    certificate.contributions.map(it => it.uncertainty)
      + certificate.references.map(it => it.uncertainty),
  )
}

// Whether the reference is to a standard in service, and has the figure on its certificate.
internal spec fn is_current(state: State, reference: Reference, unit: Text) -> Bool {
  state.standards.row(reference.standard) is some(standard)
    and standard.is_in_service
    and standard.certificate == reference.certificate
    and state.certificates.row(reference.certificate) is some(cited)
    and cited.uncertainty == reference.uncertainty
    and cited.unit == unit
    and standard.name == reference.name
}

spec fn is_as_drafted(certificate: Certificate, draft: Draft) -> Bool {
  // A new field won't compile until it's listed here. `are_as_named` covers `standards`.
  Draft {
    subject,
    measurement,
    unit,
    contributions,
    standards: _,
    valid_until,
    corrects,
    measured_again: _,
  } = draft

  certificate == Certificate {
    ..certificate,
    subject,
    measurement,
    unit,
    contributions,
    valid_until,
    corrects,
    measured_again: if corrects is none { none } else { some(draft.says_measured_again()) },
    outside: none,
  }
}

// Whether these are the standards that the draft names: as they stand now for new work, and as its
// original had them for an amendment.
spec fn are_as_named(state: State, references: [Reference], draft: Draft) -> Bool {
  amending.are_to(references, draft.standards)
    and if draft.amends() is some(original) {
      amending.may_amend(state, original, references, draft.unit)
    } else {
      references.all(it => is_current(state, it, draft.unit))
    }
}

// Whether the subject is on the register, and the certificate is in date or is a fit correction.
spec fn may_save(
  state: State,
  subject: Subject,
  is_outside: Bool,
  corrects: Text?,
  valid_until: Date,
  today: Date,
) -> Bool {
  is_known = match subject {
    :standard(own) => state.standards.row(own.standard) is not none
    :instrument(instrument) => state.people.row(instrument.customer)?.role == :customer
  }

  is_known and match corrects {
    none => today <= valid_until
    some(id) => state.certificates.row(id) is some(original)
      and original.subject.id() == subject.id()
      and (original.subject is :standard(_)) == (subject is :standard(_))
      and (original.outside is not none) == is_outside
      and state.is_corrected_by(id, none)
  }
}

// Whether it's an amendment that would keep a standard in date for longer than its original does.
spec fn renews_standard(state: State, draft: Draft) -> Bool {
  draft.subject is :standard(_)
    and draft.amends() is some(id)
    and state.certificates.row(id) is some(original)
    and draft.valid_until > original.valid_until
}

// Whether it corrects one instrument's certificate by measuring another.
spec fn measures_another(state: State, draft: Draft) -> Bool {
  draft.subject is :instrument(measured)
    and draft.says_measured_again()
    and draft.corrects is some(id)
    and state.certificates.row(id)?.subject is some(:instrument(was))
    and measured.description != was.description
}

spec fn is_sound_work(state: State, draft: Draft, references: [Reference], today: Date) -> Bool {
  (draft.corrects is not none or not draft.says_measured_again())
    and are_as_named(state, references, draft)
    and not renews_standard(state, draft)
    and not measures_another(state, draft)
    and chain.is_sound_chain(state, references, draft.subject, today)
    and uncertainty.fits(
      draft.contributions.map(it => it.uncertainty) + references.map(it => it.uncertainty)
    )
    and may_save(state, draft.subject, false, draft.corrects, draft.valid_until, today)
}

// Whether this certificate is the only one that was saved.
spec fn has_added(state: State, before: State, id: Text, certificate: Certificate) -> Bool {
  before.certificates.row(id) is none
    and state.certificates.row(id) == certificate
    and state.certificates.differs_only_at(before.certificates, id)
}

// Returns the new certificate and its id.
pub fn issue(edit state: State, edit tx: Tx, draft: Draft) -> (Text, Certificate) {
  claim if succeeds { has_added(state, old state, result.0, result.1) }
  claim if succeeds {
    result.1.issued_at == old tx.now and result.1.issued_by == old tx.user_id
  }

  // It takes in all that the technician supplied.
  claim if succeeds {
    is_as_drafted(result.1, draft) and states_its_doubt(result.1)
  }

  // It accepts just the work that's sound.
  claim if succeeds {
    is_sound_work(old state, draft, result.1.references, time.date(old tx.now))
  }

  claim every references: [Reference] {
    if old tx.role == Role.technician.level
        and is_sound_work(old state, draft, references, time.date(old tx.now)) {
      succeeds
    }
  }

  access.permit(tx.role, :issue)
  certificate = match (draft.corrects, draft.measured_again else false) {
    (none, true) => fail Refusal { reason: :not_a_correction }
    (none, false) => fresh(state, tx, draft)
    (some(original), true) => remeasurement(state, tx, draft, original)
    (some(original), false) => amendment(state, tx, draft, original)
  }

  (save(edit state, edit tx, certificate), certificate)
}

// Each kind of certificate has a function, which makes its refusals in the order that clients get
// them.

fn fresh(state: State, tx: Tx, draft: Draft) -> Certificate {
  references = current_references(state, draft)
  certificate = draw_up(state, tx, draft, references, measured_again: none)
  check_subject(state, draft.subject)
  check_in_date(draft.valid_until, time.date(tx.now))
  certificate
}

fn remeasurement(state: State, tx: Tx, draft: Draft, original: Str) -> Certificate {
  references = current_references(state, draft)
  certificate = draw_up(state, tx, draft, references, measured_again: true)
  check_subject(state, draft.subject)
  check_correction(state, draft.subject, is_outside: false, original)
  check_same_instrument(state, draft.subject, original)
  certificate
}

// Its original comes first. If that's the wrong one, its standards and flags are beside the point.
fn amendment(state: State, tx: Tx, draft: Draft, original: Str) -> Certificate {
  check_subject(state, draft.subject)
  check_correction(state, draft.subject, is_outside: false, original)
  amending.check_date(state, original, draft.valid_until)
  references = amending.references_for(state, original, draft.standards, draft.unit)
  draw_up(state, tx, draft, references, measured_again: false)
}

// It refuses a chain that isn't sound, and then an uncertainty that's too large.
fn draw_up(
  state: State,
  tx: Tx,
  draft: Draft,
  take references: List<Reference>,
  measured_again: Bool?,
) -> Certificate {
  chain.check(state, references, draft.subject, time.date(tx.now))
  parts = draft.contributions.map(it => it.uncertainty) + references.map(it => it.uncertainty)
  Certificate {
    subject: draft.subject,
    measurement: draft.measurement,
    unit: draft.unit,
    contributions: draft.contributions,
    references,
    uncertainty: uncertainty.combine(parts) else fail Refusal { reason: :too_large },
    outside: none,
    corrects: draft.corrects,
    measured_again,
    valid_until: draft.valid_until,
    issued_at: tx.now,
    issued_by: tx.user_id,
  }
}

fn current_references(state: State, draft: Draft) -> List<Reference> {
  draft.standards.map(id => reference_to(state, id, draft.unit))
}

fn reference_to(state: State, id: Str, unit: Unit) -> Reference {
  claim if succeeds { result.standard == id and is_current(state, result, unit) }
  claim every other: Reference {
    if other.standard == id and is_current(state, other, unit) { succeeds and result == other }
  }

  standard = state.standards.get(id) else fail Refusal { reason: :unknown_standard, about: id }
  if not standard.is_in_service { fail Refusal { reason: :failed_standard, about: id } }
  certificate_id = standard.certificate
    else fail Refusal { reason: :uncertified_standard, about: id }
  certificate = state.cited(certificate_id)
  if certificate.unit != unit { fail Refusal { reason: :unit_mismatch, about: id } }

  Reference {
    standard: id,
    name: standard.name,
    certificate: certificate_id,
    uncertainty: certificate.uncertainty,
  }
}

// What a manager copies from another lab's certificate.
pub data OutsideDraft is Json {
  lab: Name,
  number: Name,
  measurement: Measurement,
  unit: Unit,
  uncertainty: Uncertainty,
  valid_until: Date,
  corrects: Text?,
}

// Whether it's for this standard, cites nothing, and says all that the other lab's did.
spec fn is_as_copied(certificate: Certificate, standard: Str, draft: OutsideDraft) -> Bool {
  OutsideDraft { lab, number, measurement, unit, uncertainty: stated, valid_until, corrects } =
    draft
  certificate.subject is :standard(own)
    and own.standard == standard
    and certificate.references.is_empty()
    and certificate == Certificate {
      ..certificate,
      outside: Outside { lab, number },
      measurement,
      unit,
      uncertainty: stated,
      valid_until,
      corrects,
      measured_again: none,
    }
}

// Returns the new certificate and its id. This starts a new chain, whatever was wrong with the
// standard's old one, so a technician may not do it.
pub fn record_outside(
  edit state: State,
  edit tx: Tx,
  standard: Str,
  draft: OutsideDraft,
) -> (Text, Certificate) {
  claim if succeeds { has_added(state, old state, result.0, result.1) }
  claim if succeeds { is_as_copied(result.1, standard, draft) }
  claim if succeeds { states_its_doubt(result.1) }
  claim if succeeds {
    result.1.issued_at == old tx.now and result.1.issued_by == old tx.user_id
  }

  claim succeeds
    == (old tx.role == Role.manager.level
      and may_save(
        old state,
        :standard(OwnStandard { standard }),
        true,
        draft.corrects,
        draft.valid_until,
        time.date(old tx.now),
      ))

  access.permit(tx.role, :record_outside)
  if not state.standards.has(standard) { fail error.not_found() }

  subject = Subject.standard(OwnStandard { standard })
  match draft.corrects {
    none => check_in_date(draft.valid_until, time.date(tx.now))
    some(original) => check_correction(state, subject, is_outside: true, original)
  }

  certificate = Certificate {
    subject,
    measurement: draft.measurement,
    unit: draft.unit,
    contributions: [Contribution { source: draft.lab, uncertainty: draft.uncertainty }],
    references: [],
    uncertainty: draft.uncertainty,
    outside: Outside { lab: draft.lab, number: draft.number },
    corrects: draft.corrects,
    valid_until: draft.valid_until,
    issued_at: tx.now,
    issued_by: tx.user_id,
  }

  (save(edit state, edit tx, certificate), certificate)
}

// Returns the certificate's id.
fn save(edit state: State, edit tx: Tx, certificate: Certificate) -> Text fails nothing {
  id = tx.new_id()
  state.certificates.insert(id, certificate)
  if certificate.subject is :standard(own) {
    _ = state.standards.update(own.standard, standard => {
      if takes_over(certificate, standard.certificate) { standard.certificate = id }
    })
  }

  id
}

// Whether a standard's new certificate takes the place of its current one.
fn takes_over(certificate: Certificate, current: Text?) -> Bool {
  match certificate.kind() {
    :fresh | :remeasurement => true
    // A correction that measures nothing mustn't displace a newer calibration.
    :amendment(_) | :other_correction => certificate.corrects == current
  }
}

fn check_subject(state: State, subject: Subject) {
  match subject {
    :standard(own) => if not state.standards.has(own.standard) {
      fail Refusal { reason: :unknown_standard, about: own.standard }
    }
    :instrument(instrument) => if state.people.get(instrument.customer)?.role != :customer {
      fail Refusal { reason: :unknown_customer, about: instrument.customer }
    }
  }
}

// A certificate has at most one correction, so there's never doubt about which figures stand.
fn check_correction(state: State, subject: Subject, is_outside: Bool, id: Str) {
  original = state.certificates.get(id) else fail Refusal { reason: :unknown_original, about: id }
  if original.subject.id() != subject.id()
      or (original.subject is :standard(_)) != (subject is :standard(_))
      or (original.outside is not none) != is_outside {
    fail Refusal { reason: :wrong_original, about: id }
  }

  if state.correction_of(id) is not none { fail Refusal { reason: :already_corrected, about: id } }
}

// Only an amendment may change an instrument's description.
fn check_same_instrument(state: State, subject: Subject, original: Str) {
  if subject != state.cited(original).subject {
    fail Refusal { reason: :different_instrument, about: original }
  }
}

// A correction isn't held to this, since its original may have expired, or should have.
fn check_in_date(valid_until: Date, today: Date) {
  if valid_until < today { fail Refusal { reason: :already_expired } }
}
