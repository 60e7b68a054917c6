// A recall is a failed check that flagged anything. Each viewer's recalls are worked out from just
// the flags on the certificates that they may read.
import error
import server/http { Staff }
import server/store { Page }
import ../paging { Paging }
import ./access { Viewer }
import ./reading { Issued }
import ./records { Check, FlagKey, Unit }
import ./state { State }
import ./statuses { Counts, Status }
import ./uncertainty { Uncertainty }

// Whether it's one of the recall's flags, and the viewer may see it.
internal spec fn is_in(state: State, viewer: Viewer, recall: Str, key: FlagKey) -> Bool {
  key.1 == recall
    and state.flags.row(key) is not none
    and (viewer.role is not :customer
      or (state.certificates.row(key.0) is some(stored) and reading.is_for(viewer, stored)))
}

spec fn has_no_repeats(keys: [FlagKey]) -> Bool { keys.all_distinct(it => it) }

// Whether these are just those flags, each once.
spec fn are_flags_in(state: State, viewer: Viewer, recall: Str, keys: [FlagKey]) -> Bool {
  has_no_repeats(keys) and every key: FlagKey { keys.has(key) == is_in(state, viewer, recall, key) }
}

fn raised_by(state: State, check: Str) -> List<FlagKey> {
  claim has_no_repeats(result)
  claim every key: FlagKey {
    result.has(key) == (key.1 == check and state.flags.row(key) is not none)
  }

  state.flags.all_with_key(it => it.check, check).keys()
}

// The flags on a customer's certificates. It doesn't walk anyone else's, or the wait would tell the
// customer how many there are.
fn own_flags(state: State, customer: Viewer) -> List<FlagKey> {
  claim has_no_repeats(result)
  claim if customer.role is :customer {
    every key: FlagKey { result.has(key) == is_in(state, customer, key.1, key) }
  }

  var keys = List<FlagKey>()
  ids = state.certificates.all_with_key(it => it.subject, customer.id).keys()
  for done, id in ids {
    invariant has_no_repeats(keys)
    invariant if customer.role is :customer {
      every key: FlagKey {
        keys.has(key) == (ids[..done].has(key.0) and is_in(state, customer, key.1, key))
      }
    }

    invariant every key in keys { ids[..done].has(key.0) }

    keys.append(flags_shown_on(state, customer, id))
  }

  keys
}

fn flags_shown_on(state: State, viewer: Viewer, id: Str) -> List<FlagKey> {
  claim has_no_repeats(result)
  claim every key: FlagKey {
    result.has(key) == (key.0 == id and is_in(state, viewer, key.1, key))
  }

  keys = state.flags.all().under(id).keys()
  if keys.is_empty() or viewer.may_read(state.cited(id)) { keys } else { [] }
}

// The recall's flags that the viewer may see. With none it gets 404, as an unknown id does.
fn flags_in(state: State, viewer: Viewer, recall: Str) -> List<FlagKey> {
  claim succeeds == any key: FlagKey { is_in(state, viewer, recall, key) }
  claim if succeeds { are_flags_in(state, viewer, recall, result) }
  claim if fails error.Error(refusal) { identical(refusal, error.not_found()) }

  keys = if viewer.role is :customer {
    own_flags(state, viewer).filter(key => key.1 == recall)
  } else {
    raised_by(state, recall)
  }

  if keys.is_empty() { fail error.not_found() }
  keys
}

pub data Recall { standard: Text, counts: Counts }

// Whether it sums up the flags that the viewer may see, of which there are some, and no others.
spec fn is_summary(state: State, viewer: Viewer, id: Str, summary: Recall) -> Bool {
  state.checks.row(id)?.standard == summary.standard
    and any keys: [FlagKey] {
      keys.size > 0
        and are_flags_in(state, viewer, id, keys)
        and statuses.are_counts_of(state, keys, summary.counts)
    }
    and summary.counts.is_closed() == every key: FlagKey {
      if is_in(state, viewer, id, key) { statuses.is_settled(state, key) }
    }
}

pub fn recall(state: State, viewer: Viewer, id: Str) -> Recall {
  claim succeeds == any key: FlagKey { is_in(state, viewer, id, key) }
  claim if succeeds { is_summary(state, viewer, id, result) }
  claim if fails error.Error(refusal) { identical(refusal, error.not_found()) }

  counts = statuses.count(state, flags_in(state, viewer, id))
  check = state.checks.get(id) else panic("a flag is saved with its check, and none is removed")
  Recall { standard: check.standard, counts }
}

// Oldest first.
pub fn recalls(state: State, viewer: Viewer, paging: Paging) -> Page<(Text, Recall)> {
  claim every (id, summary) in result.items { is_summary(state, viewer, id, summary) }

  if viewer.role is not :customer {
    return state.checks.all().page<(Text, Recall)>(paging.from, paging.limit, (id, check) => {
      (id, try sum_up(state, check, raised_by(state, id)))
    })
  }

  own = own_flags_by_recall(state, viewer)
  state.checks.all().page<(Text, Recall)>(paging.from, paging.limit, (id, check) => {
    (id, try sum_up(state, check, try own.get(id)))
  })
}

fn sum_up(state: State, check: Check, keys: [FlagKey]) -> Recall? {
  claim every viewer: Viewer, id: Text {
    if result is some(summary)
        and state.checks.row(id) == check
        and are_flags_in(state, viewer, id, keys) {
      is_summary(state, viewer, id, summary)
    }
  }

  if keys.is_empty() { return none }
  Recall { standard: check.standard, counts: statuses.count(state, keys) }
}

fn own_flags_by_recall(state: State, customer: Viewer) -> Map<Text, List<FlagKey>> {
  claim if customer.role is :customer {
    every recall, keys in result { are_flags_in(state, customer, recall, keys) }
  }

  own_flags(state, customer).group_by(it => it.1)
}

pub data Affected { name: Text, counts: Counts }

// The customers who have a flag in the recall, in the order that they were added.
pub fn customers(
  state: State,
  _reader: Staff<Text>,
  recall: Str,
  paging: Paging,
) -> Page<(Text, Affected)> {
  keys = raised_by(state, recall)
  if keys.is_empty() { fail error.not_found() }
  by_subject = keys.group_by(key => Text(state.cited(key.0).subject.id()))
  state.people.all().page<(Text, Affected)>(paging.from, paging.limit, (id, person) => {
    (id, Affected { name: person.name, counts: statuses.count(state, try by_subject.get(id)) })
  })
}

// The certificates in this unit that state at least this much.
pub data Threshold { uncertainty: Uncertainty, unit: Unit }

// A flag has to match each part that's given.
pub data Filter { status: Status? = none, subject: Text? = none, at_least: Threshold? = none }

// Whether the viewer may see this flag in the recall, and it's one that the filter asks for.
internal spec fn is_wanted(
  state: State,
  viewer: Viewer,
  recall: Str,
  filter: Filter,
  key: FlagKey,
) -> Bool {
  is_in(state, viewer, recall, key) and fits(state, key, filter)
}

spec fn fits(state: State, key: FlagKey, filter: Filter) -> Bool {
  Filter { status, subject, at_least } = filter
  state.certificates.row(key.0) is some(stored)
    and (subject is none or subject == stored.subject.id())
    and if status is some(wanted) { statuses.has_status(state, key, wanted) }
    and if at_least is some(least) {
      least.unit == stored.unit and least.uncertainty <= stored.uncertainty
    }
}

fn matches(state: State, key: FlagKey, filter: Filter) -> Bool {
  claim result == fits(state, key, filter)

  if filter.status is some(status) and statuses.status_of(state, key) != status { return false }
  certificate = state.cited(key.0)
  if filter.subject is some(subject) and certificate.subject.id() != subject { return false }
  least = filter.at_least else return true
  certificate.unit == least.unit and certificate.uncertainty >= least.uncertainty
}

// How many flags a caller means to change.
pub type Expected = Int where it >= 1, "must be a whole number from 1 up"

// Another number of flags match, so none was changed.
pub data CountDiffers { count: Int }

spec fn are_wanted(
  state: State,
  viewer: Viewer,
  recall: Str,
  filter: Filter,
  keys: [FlagKey],
) -> Bool {
  has_no_repeats(keys) and every key: FlagKey {
    keys.has(key) == is_wanted(state, viewer, recall, filter, key)
  }
}

// Whether just this many flags are wanted.
internal spec fn has_wanted(
  state: State,
  viewer: Viewer,
  recall: Str,
  filter: Filter,
  count: Int,
) -> Bool {
  any keys: [FlagKey] {
    keys.size == count and are_wanted(state, viewer, recall, filter, keys)
  }
}

// The flags that a change is to be made to. It can't be undone, so the caller says how many they
// mean, and one that has appeared since they looked isn't swept up.
internal fn select(
  state: State,
  viewer: Viewer,
  recall: Str,
  filter: Filter,
  expected: Expected,
) -> List<FlagKey> {
  claim if succeeds {
    result.size == expected and are_wanted(state, viewer, recall, filter, result)
  }

  claim every keys: [FlagKey] {
    if keys.size == expected and are_wanted(state, viewer, recall, filter, keys) { succeeds }
  }

  claim if fails CountDiffers(found) { has_wanted(state, viewer, recall, filter, found.count) }
  claim if not any key: FlagKey { is_in(state, viewer, recall, key) } {
    fails error.Error(refusal) and identical(refusal, error.not_found())
  }

  keys = flags_in(state, viewer, recall).filter(key => matches(state, key, filter))
  prove every others: [FlagKey] {
    if are_wanted(state, viewer, recall, filter, others) { others.size == keys.size }
  } by {
    pigeonhole(keys, it => it, others)
    pigeonhole(others, it => it, keys)
  }

  if keys.size != expected { fail CountDiffers { count: keys.size } }
  keys
}

// A certificate, and its status in one recall.
pub data Recalled { issued: Issued, status: Status }

// Oldest first.
pub fn certificates(
  state: State,
  viewer: Viewer,
  recall: Str,
  filter: Filter,
  paging: Paging,
) -> Page<(Text, Recalled)> {
  claim succeeds == any key: FlagKey { is_in(state, viewer, recall, key) }
  claim if fails error.Error(refusal) { identical(refusal, error.not_found()) }
  claim if succeeds {
    every (id, shown) in result.items {
      is_wanted(state, viewer, recall, filter, (id, recall))
        and reading.is_as_stored(state, id, shown.issued)
        and statuses.has_status(state, (id, recall), shown.status)
    }
  }

  if viewer.role is :customer {
    own = state.certificates.all_with_key(it => it.subject, viewer.id)
    page = own.page<(Text, Recalled)>(paging.from, paging.limit, (id, _) => {
      (id, try listed(state, viewer, (id, recall), filter))
    })

    // Any item shows that the recall is theirs, so only an empty page needs the long search.
    if page.items.is_empty() {
      if not has_own_flag(state, viewer, recall) { fail error.not_found() }
    } else {
      prove is_in(state, viewer, recall, (page.items[0].0, recall))
    }

    page
  } else {
    if state.flags.count_by(it => it.check, recall) == 0 { fail error.not_found() }
    flags = state.flags.all_with_key(it => it.check, recall)
    flags.page<(Text, Recalled)>(paging.from, paging.limit, (key, _) => {
      (key.0, try listed(state, viewer, (key.0, recall), filter))
    })
  }
}

// Like `own_flags`, it goes through all of the customer's certificates and nobody else's.
fn has_own_flag(state: State, customer: Viewer, recall: Str) -> Bool {
  claim if customer.role is :customer {
    result == any key: FlagKey { is_in(state, customer, recall, key) }
  }

  ids = state.certificates.all_with_key(it => it.subject, customer.id).keys()
  ids.any(id => state.flags.has((id, recall)) and customer.may_read(state.cited(id)))
}

fn listed(state: State, viewer: Viewer, key: FlagKey, filter: Filter) -> Recalled? {
  claim if result is some(shown) {
    is_wanted(state, viewer, key.1, filter, key)
      and reading.is_as_stored(state, key.0, shown.issued)
      and statuses.has_status(state, key, shown.status)
  }

  if not state.flags.has(key) or not matches(state, key, filter) { return none }
  issued = try reading.shown_to(viewer, state, key.0, state.cited(key.0))
  Recalled { issued, status: statuses.status_of(state, key) }
}
