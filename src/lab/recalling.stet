// A recall is a failed check that flagged anything. Each viewer's recalls are worked out from just
// the flags on the certificates that they may read.
import error
import server/http { Staff }
import server/store { Page }
import ../paging { Paging }
import ./access { Viewer }
import ./reading { Issued }
import ./records { FlagKey, Unit }
import ./state { State }
import ./statuses { Counts, Status }
import ./uncertainty { Uncertainty }

fn raised_by(state: State, check: Str) -> List<FlagKey> {
  state.flags.all_with_key(it => it.check, check).keys()
}

// The flags on a customer's certificates. It doesn't walk anyone else's, or the wait would tell the
// customer how many there are.
fn own_flags(state: State, customer: Viewer) -> List<FlagKey> {
  ids = state.certificates.all_with_key(it => it.subject, customer.id).keys()
  flags = ids.flat_map(id => state.flags.all().under(id).keys())
  flags.filter(key => customer.may_read(state.cited(key.0)))
}

// The recall's flags that the viewer may see. With none it gets 404, as an unknown id does.
fn flags_in(state: State, viewer: Viewer, recall: Str) -> List<FlagKey> {
  keys = if viewer.role is :customer {
    own_flags(state, viewer).filter(key => key.1 == recall)
  } else {
    raised_by(state, recall)
  }

  if keys.is_empty() { fail error.not_found() }
  keys
}

pub data Recall { standard: Text, counts: Counts }

pub fn recall(state: State, viewer: Viewer, id: Str) -> Recall {
  counts = statuses.count(state, flags_in(state, viewer, id))
  check = state.checks.get(id) else panic("a flag is saved with its check, and none is removed")
  Recall { standard: check.standard, counts }
}

// Oldest first.
pub fn recalls(state: State, viewer: Viewer, paging: Paging) -> Page<(Text, Recall)> {
  own = if viewer.role is :customer {
    some(own_flags(state, viewer).group_by(it => it.1))
  } else {
    none
  }

  state.checks.all().page<(Text, Recall)>(paging.from, paging.limit, (id, check) => {
    keys = if own is some(by_recall) { try by_recall.get(id) } else { raised_by(state, id) }
    if keys.is_empty() { return none }
    (id, Recall { standard: check.standard, counts: statuses.count(state, keys) })
  })
}

pub data Affected { name: Text, counts: Counts }

// The customers who have a flag in the recall, in the order that they were added.
pub fn customers(
  state: State,
  _reader: Staff<Text>,
  recall: Str,
  paging: Paging,
) -> Page<(Text, Affected)> {
  keys = raised_by(state, recall)
  if keys.is_empty() { fail error.not_found() }
  by_subject = keys.group_by(key => Text(state.cited(key.0).subject.id()))
  state.people.all().page<(Text, Affected)>(paging.from, paging.limit, (id, person) => {
    (id, Affected { name: person.name, counts: statuses.count(state, try by_subject.get(id)) })
  })
}

// The certificates in this unit that state at least this much.
pub data Threshold { uncertainty: Uncertainty, unit: Unit }

// A flag has to match each part that's given.
pub data Filter { status: Status? = none, subject: Text? = none, at_least: Threshold? = none }

fn matches(state: State, key: FlagKey, filter: Filter) -> Bool {
  if filter.status is some(status) and statuses.status_of(state, key) != status { return false }
  certificate = state.cited(key.0)
  if filter.subject is some(subject) and certificate.subject.id() != subject { return false }
  least = filter.at_least else return true
  certificate.unit == least.unit and certificate.uncertainty >= least.uncertainty
}

// How many flags a caller means to change.
pub type Expected = Int where it >= 1, "must be a whole number from 1 up"

// Another number of flags match, so none was changed.
pub data CountDiffers { count: Int }

// The flags that a change is to be made to. It can't be undone, so the caller says how many they
// mean, and one that has appeared since they looked isn't swept up.
internal fn select(
  state: State,
  viewer: Viewer,
  recall: Str,
  filter: Filter,
  expected: Expected,
) -> List<FlagKey> {
  keys = flags_in(state, viewer, recall).filter(key => matches(state, key, filter))
  if keys.size != expected { fail CountDiffers { count: keys.size } }
  keys
}

// A certificate, and its status in one recall.
pub data Recalled { issued: Issued, status: Status }

// Oldest first.
pub fn certificates(
  state: State,
  viewer: Viewer,
  recall: Str,
  filter: Filter,
  paging: Paging,
) -> Page<(Text, Recalled)> {
  if viewer.role is :customer {
    _ = flags_in(state, viewer, recall)  // This fails unless it's one of theirs.
    own = state.certificates.all_with_key(it => it.subject, viewer.id)
    own.page<(Text, Recalled)>(paging.from, paging.limit, (id, _) => {
      (id, try listed(state, viewer, (id, recall), filter))
    })
  } else {
    if state.flags.count_by(it => it.check, recall) == 0 { fail error.not_found() }
    flags = state.flags.all_with_key(it => it.check, recall)
    flags.page<(Text, Recalled)>(paging.from, paging.limit, (key, _) => {
      (key.0, try listed(state, viewer, key, filter))
    })
  }
}

fn listed(state: State, viewer: Viewer, key: FlagKey, filter: Filter) -> Recalled? {
  if not state.flags.has(key) or not matches(state, key, filter) { return none }
  issued = try reading.shown_to(viewer, state, key.0, state.cited(key.0))
  Recalled { issued, status: statuses.status_of(state, key) }
}
