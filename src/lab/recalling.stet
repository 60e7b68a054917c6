// A recall is a failed check that flagged anything. Each viewer's recalls are worked out from just
// the flags on the certificates that they may read.
import error
import server/store { Page }
import ../paging { Paging }
import ./access { Viewer }
import ./records { FlagKey }
import ./state { State }
import ./statuses { Counts }

fn raised_by(state: State, check: Str) -> List<FlagKey> {
  state.flags.all_with_key(it => it.check, check).keys()
}

// The flags on a customer's certificates. It doesn't walk anyone else's, or the wait would tell the
// customer how many there are.
fn own_flags(state: State, customer: Viewer) -> List<FlagKey> {
  ids = state.certificates.all_with_key(it => it.subject, customer.id).keys()
  flags = ids.flat_map(id => state.flags.all().under(id).keys())
  flags.filter(key => customer.may_read(state.cited(key.0)))
}

// The recall's flags that the viewer may see. With none it gets 404, as an unknown id does.
fn flags_in(state: State, viewer: Viewer, recall: Str) -> List<FlagKey> {
  keys = if viewer.role is :customer {
    own_flags(state, viewer).filter(key => key.1 == recall)
  } else {
    raised_by(state, recall)
  }

  if keys.is_empty() { fail error.not_found() }
  keys
}

pub data Recall { standard: Text, counts: Counts }

pub fn recall(state: State, viewer: Viewer, id: Str) -> Recall {
  counts = statuses.count(state, flags_in(state, viewer, id))
  check = state.checks.get(id) else panic("a flag is saved with its check, and none is removed")
  Recall { standard: check.standard, counts }
}

// Oldest first.
pub fn recalls(state: State, viewer: Viewer, paging: Paging) -> Page<(Text, Recall)> {
  own = if viewer.role is :customer {
    some(own_flags(state, viewer).group_by(it => it.1))
  } else {
    none
  }

  state.checks.all().page<(Text, Recall)>(paging.from, paging.limit, (id, check) => {
    keys = if own is some(by_recall) { try by_recall.get(id) } else { raised_by(state, id) }
    if keys.is_empty() { return none }
    (id, Recall { standard: check.standard, counts: statuses.count(state, keys) })
  })
}
