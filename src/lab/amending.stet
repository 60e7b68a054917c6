// An amendment is its original's measurement, written down again. It doesn't use the standards
// again, so it takes its chain from its original, however those standards stand today.
import time { Date }
import ./flagging
import ./records { Certificate, Reference, Unit }
import ./refusals { Refusal }
import ./state { State }

// A certificate and its corrections so far. Unlike a plain list, it has no limit on its length.
spec data Trail { ids: List<Text> }

// Whether the trail goes from one of these certificates to the other, a correction at a time.
spec fn Trail.leads(self, state: State, from: Str, to: Str) -> Bool {
  @ids.first() == from and @ids.last() == to and every at in 1..@ids.size {
    state.certificates.contents().get(@ids[at])?.corrects == @ids[at - 1]
  }
}

// Whether `latest` is the certificate `id` as it has since been corrected, if it has.
spec fn is_as_corrected(state: State, id: Str, latest: Str) -> Bool {
  state.is_corrected_by(latest, none) and any trail: Trail { trail.leads(state, id, latest) }
}

// Whether the reference is one of the original's, with that certificate's figure as corrected.
spec fn is_carried_over(
  state: State,
  original: Certificate,
  reference: Reference,
  unit: Text,
) -> Bool {
  original.references.first_where(it => it.standard == reference.standard) is some(was)
    and was.name == reference.name
    and is_as_corrected(state, was.certificate, reference.certificate)
    and state.certificates.row(reference.certificate) is some(cited)
    and cited.uncertainty == reference.uncertainty
    and cited.unit == unit
}

// Whether the certificate `id` has only cleared flags, and these are its references and no others.
internal spec fn may_amend(state: State, id: Str, references: [Reference], unit: Text) -> Bool {
  state.certificates.row(id) is some(original)
    and flagging.has_only_cleared_flags(state, id)
    and original.references.all(was => references.any(it => it.standard == was.standard))
    and references.all(it => is_carried_over(state, original, it, unit))
}

// Whether the references are to these standards, in this order.
internal spec fn are_to(references: [Reference], standards: [Text]) -> Bool {
  references.size == standards.size
    and every at, reference in references { reference.standard == standards[at] }
}

// Only measuring renews a standard. A customer's certificate may be amended to any date.
internal fn check_date(state: State, id: Str, valid_until: Date) {
  original = state.cited(id)
  if original.subject is :standard(_) and valid_until > original.valid_until {
    fail Refusal { reason: :later_date, about: id }
  }
}

// What an amendment of the certificate `id` cites, in the order that it names the standards.
internal fn references_for(
  state: State,
  id: Str,
  standards: [Text],
  unit: Unit,
) -> List<Reference> {
  claim if succeeds {
    are_to(result, standards) and may_amend(state, id, result, unit)
  }

  claim every others: [Reference] {
    if are_to(others, standards) and may_amend(state, id, others, unit) {
      succeeds and result == others
    }
  }

  original = state.cited(id)
  different = Refusal { reason: :different_standards, about: id }
  if not original.references.all(it => standards.has(it.standard)) { fail different }
  named = standards.map(standard => {
    original.references.first_where(it => it.standard == standard) else fail different
  })

  if flagging.is_flagged(state, id) { fail Refusal { reason: :flagged_chain, about: id } }
  named.map(was => carry_over(state, was, unit))
}

fn carry_over(state: State, was: Reference, unit: Unit) -> Reference {
  id = as_corrected(state, was.certificate)
  certificate = state.cited(id)
  if certificate.unit != unit { fail Refusal { reason: :unit_mismatch, about: was.standard } }
  Reference { ..was, certificate: id, uncertainty: certificate.uncertainty }
}

fn as_corrected(state: State, id: Str) -> Text {
  claim is_as_corrected(state, id, result)
  claim every other: Text {
    if is_as_corrected(state, id, other) { other == result }
  }

  var latest: Text = id
  spec var trail = Trail { ids: [id] }
  while state.correction_of(latest) is some(correction) {
    invariant trail.leads(state, id, latest)

    // A certificate has at most one correction, so every trail to the end passes through here.
    invariant every other: Trail, end: Text {
      if other.leads(state, id, end) and state.is_corrected_by(end, none) {
        other.ids.get(trail.ids.size - 1) == latest
      }
    }

    spec trail = Trail { ids: trail.ids + [correction] }
    latest = correction
  }

  latest
}
