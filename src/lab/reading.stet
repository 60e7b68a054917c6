// Reading certificates. A route has no other way to one that's already issued.
import error
import server/store { Page }
import ../paging { Paging }
import ./access { Viewer }
import ./flagging
import ./records { Certificate, Flag }
import ./state { State }

// A certificate, and what has become of it since it was issued.
pub data Issued {
  certificate: Certificate,
  corrected_by: Text? = none,
  is_flagged: Bool = false,
  flags: List<(Text, Flag)> = [],  // each with its check's id
}

// Whether a certificate may be shown: a customer only sees those for their own instruments.
spec fn is_for(viewer: Viewer, stored: Certificate) -> Bool {
  viewer.role is not :customer
    or (stored.subject is :instrument(instrument) and instrument.customer == viewer.id)
}

// One that the viewer may not read gets 404, as if it didn't exist.
pub fn certificate(state: State, viewer: Viewer, id: Str) -> Issued {
  claim succeeds == (state.certificates.row(id) is some(stored) and is_for(viewer, stored))
  claim if succeeds { state.certificates.row(id) == result.certificate }

  error.found(shown_to(viewer, state, id, error.found(state.certificates.get(id))))
}

// Oldest first. `subject` narrows the list to one standard's or one customer's.
pub fn certificates(
  state: State,
  viewer: Viewer,
  subject: Text?,
  paging: Paging,
) -> Page<(Text, Issued)> {
  claim if succeeds {
    every (_, issued) in result.items { is_for(viewer, issued.certificate) }
  }

  // `shown_to` decides what's shown, but each row that it skips takes time. So a customer only
  // walks their own, or the wait would tell them how many someone else has.
  narrowed = if viewer.role is :customer { some(viewer.id) } else { subject }
  if subject is not none and subject != narrowed { return Page<(Text, Issued)> {} }

  if narrowed is some(subject_id) {
    rows = state.certificates.all_with_key(it => it.subject, subject_id)
    rows.page<(Text, Issued)>(paging.from, paging.limit, (id, row) => {
      (id, try shown_to(viewer, state, id, row))
    })
  } else {
    state.certificates.all().page<(Text, Issued)>(paging.from, paging.limit, (id, row) => {
      (id, try shown_to(viewer, state, id, row))
    })
  }
}

fn shown_to(viewer: Viewer, state: State, id: Str, stored: Certificate) -> Issued? {
  if not viewer.may_read(stored) { return none }
  Issued {
    certificate: stored,
    corrected_by: state.correction_of(id),
    is_flagged: flagging.is_flagged(state, id),
    flags: flagging.flags_on(state, id),
  }
}
