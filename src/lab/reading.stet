// Reading certificates. A route has no other way to one that's already issued.
import error
import server/store { Page }
import ../paging { Paging }
import ./access { Viewer }
import ./records { Certificate }
import ./state { State }

// One that the viewer may not read gets 404, as if it didn't exist.
pub fn certificate(state: State, viewer: Viewer, id: Str) -> Certificate {
  error.found(shown_to(viewer, error.found(state.certificates.get(id))))
}

// Oldest first. `subject` narrows the list to one subject's.
pub fn certificates(
  state: State,
  viewer: Viewer,
  subject: Text?,
  paging: Paging,
) -> Page<(Text, Certificate)> {
  // `shown_to` decides what's shown. This only saves a customer from scanning everyone's.
  narrowed = if subject is none and viewer.role is :customer { some(viewer.id) } else { subject }
  if narrowed is some(subject_id) {
    state.certificates.all_with_key(it => it.subject, subject_id).page<(Text, Certificate)>(
      paging.from,
      paging.limit,
      (id, row) => (id, try shown_to(viewer, row)),
    )
  } else {
    state.certificates.all().page<(Text, Certificate)>(
      paging.from,
      paging.limit,
      (id, row) => (id, try shown_to(viewer, row)),
    )
  }
}

fn shown_to(viewer: Viewer, certificate: Certificate) -> Certificate? {
  if viewer.may_read(certificate) { certificate } else { none }
}
