// Reading certificates. A route has no other way to one that's already issued.
import error
import server/store { ByIndex, ByKey, Page }
import ../paging { Paging }
import ./access { Viewer }
import ./flagging
import ./records { Certificate, Flag }
import ./state { State }

// A certificate, and what has become of it since it was issued.
pub data Issued {
  certificate: Certificate,
  corrected_by: Text? = none,
  is_flagged: Bool = false,
  flags: List<(Text, Flag)> = [],  // each with its check's id
}

// Whether a certificate may be shown: a customer only sees those for their own instruments.
internal spec fn is_for(viewer: Viewer, stored: Certificate) -> Bool {
  viewer.role is not :customer
    or (stored.subject is :instrument(instrument) and instrument.customer == viewer.id)
}

// Whether it has the stored certificate, each of its flags and its correction, and nothing else.
internal spec fn is_as_stored(state: State, id: Str, issued: Issued) -> Bool {
  state.certificates.row(id) == issued.certificate
    and issued.is_flagged == not flagging.has_only_cleared_flags(state, id)
    and flagging.are_flags_on(state, id, issued.flags)
    and state.is_corrected_by(id, issued.corrected_by)
}

// One that the viewer may not read gets 404, as if it didn't exist.
pub fn certificate(state: State, viewer: Viewer, id: Str) -> Issued {
  claim succeeds == (state.certificates.row(id) is some(stored) and is_for(viewer, stored))
  claim if succeeds { is_as_stored(state, id, result) }

  // Every refusal is the same, so none gives anything away.
  claim if fails error.Error(refusal) { identical(refusal, error.not_found()) }

  error.found(shown_to(viewer, state, id, error.found(state.certificates.get(id))))
}

// Whether the certificate exists, and belongs on this viewer's list.
spec fn is_listed(state: State, viewer: Viewer, subject: Text?, id: Text) -> Bool {
  state.certificates.row(id) is some(stored)
    and is_for(viewer, stored)
    and (subject is none or subject == stored.subject.id())
}

// Oldest first. `subject` narrows the list to one standard's or one customer's.
pub fn certificates(
  state: State,
  viewer: Viewer,
  subject: Text?,
  paging: Paging,
) -> Page<(Text, Issued)> fails nothing {
  claim every (id, issued) in result.items {
    is_listed(state, viewer, subject, id) and is_as_stored(state, id, issued)
  }

  // Unless nothing belongs on the list, it's just what `page_of` returns, which needs a walk that
  // misses nothing. A proof can't tell which of a walk's rows the store puts on which page.
  claim if any id: Text { is_listed(state, viewer, subject, id) } {
    (last page_of<ByKey>(_, _, subject, _, paging) returned page and identical(page, result))
      or (last page_of<ByIndex<Text>>(_, _, subject, _, paging) returned page
        and identical(page, result))
  }

  narrowed = if viewer.role is :customer { some(viewer.id) } else { subject }
  if subject is not none and subject != narrowed { return Page<(Text, Issued)> {} }

  if narrowed is some(subject_id) {
    rows = state.certificates.all_with_key(it => it.subject, subject_id)
    page_of(state, viewer, subject, rows, paging)
  } else {
    page_of(state, viewer, subject, state.certificates.all(), paging)
  }
}

fn page_of<Order: store.Order<Text, Certificate, store.InMemory>>(
  state: State,
  viewer: Viewer,
  subject: Text?,
  take rows: store.Iter<Text, Certificate, store.InMemory, Order>,
  paging: Paging,
) -> Page<(Text, Issued)> {
  // The walk reaches all that belongs on the list, oldest first.
  proved require rows.plan.is_exact and not rows.plan.is_limited and not rows.plan.is_reversed
  proved require every id: Text {
    if is_listed(state, viewer, subject, id) { rows.plan.rows.has(id) }
  }

  // Each row that's skipped takes time. So a customer only walks their own, or the wait would tell
  // them how many someone else has.
  proved require if viewer.role is :customer {
    every _, stored in rows.plan.rows { stored.subject.id() == viewer.id }
  }

  rows.page<(Text, Issued)>(paging.from, paging.limit, (id, row) => {
    (id, try shown_to(viewer, state, id, row))
  })
}

internal fn shown_to(viewer: Viewer, state: State, id: Str, stored: Certificate) -> Issued? {
  claim (result is not none) == is_for(viewer, stored)

  if not viewer.may_read(stored) { return none }
  Issued {
    certificate: stored,
    corrected_by: state.correction_of(id),
    is_flagged: flagging.is_flagged(state, id),
    flags: flagging.flags_on(state, id),
  }
}
