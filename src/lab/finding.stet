// Finding the flags in a recall that a viewer may see, and those of them that a filter asks for.
import error
import server/store { Page }
import ../paging { Paging }
import ./access { Viewer }
import ./reading
import ./records { Certificate, FlagKey, Unit }
import ./state { State }
import ./statuses { Status }
import ./uncertainty { Uncertainty }

// Whether it's one of the recall's flags, and the viewer may see it.
internal spec fn is_in(state: State, viewer: Viewer, recall: Str, key: FlagKey) -> Bool {
  key.1 == recall
    and state.flags.row(key) is not none
    and (viewer.role is not :customer
      or (state.certificates.row(key.0) is some(stored) and reading.is_for(viewer, stored)))
}

internal spec fn has_no_repeats(keys: [FlagKey]) -> Bool { keys.all_distinct(it => it) }

// Whether these are just those flags, each once.
internal spec fn are_flags_in(state: State, viewer: Viewer, recall: Str, keys: [FlagKey]) -> Bool {
  has_no_repeats(keys) and every key: FlagKey { keys.has(key) == is_in(state, viewer, recall, key) }
}

internal fn raised_by(state: State, check: Str) -> List<FlagKey> {
  claim has_no_repeats(result)
  claim every key: FlagKey {
    result.has(key) == (key.1 == check and state.flags.row(key) is not none)
  }

  state.flags.all_with_key(it => it.check, check).keys()
}

// A customer's flags are only looked for on these. Walking anyone else's certificates or flags
// would let the wait tell the customer how many there are.
fn own_certificates(
  state: State,
  customer: Viewer,
) -> store.Iter<Text, Certificate, store.InMemory, store.ByIndex<Text>> {
  state.certificates.all_with_key(it => it.subject, customer.id)
}

// Whether a search has to find every flag, or may stop at the first.
type Extent = all | first

// Whether the viewer may see the flag, and it's in this recall or, with none, in any.
spec fn is_sought(state: State, viewer: Viewer, recall: Str?, key: FlagKey) -> Bool {
  is_in(state, viewer, recall else key.1, key)
}

// A customer's flags in one recall or, with none, in all of them.
fn own_flags(state: State, customer: Viewer, recall: Str?, extent: Extent) -> List<FlagKey> {
  claim has_no_repeats(result)
  claim every key in result { is_sought(state, customer, recall, key) }
  claim if customer.role is :customer and (extent is :all or result.is_empty()) {
    every key: FlagKey { result.has(key) == is_sought(state, customer, recall, key) }
  }

  var keys = List<FlagKey>()
  ids = own_certificates(state, customer).keys()
  for done, id in ids {
    invariant has_no_repeats(keys)
    invariant every key: FlagKey {
      keys.has(key) == (ids[..done].has(key.0) and is_sought(state, customer, recall, key))
    }

    keys.append(flags_shown_on(state, customer, recall, id))
    if extent is :first and not keys.is_empty() { return keys }
  }

  keys
}

fn flags_shown_on(state: State, viewer: Viewer, recall: Str?, id: Str) -> List<FlagKey> {
  claim has_no_repeats(result)
  claim every key: FlagKey {
    result.has(key) == (key.0 == id and is_sought(state, viewer, recall, key))
  }

  keys: List<FlagKey> = match recall {
    some(check) => if state.flags.has((id, check)) { [(id, check)] } else { [] }
    none => state.flags.all().under(id).keys()
  }

  if keys.is_empty() or viewer.may_read(state.cited(id)) { keys } else { [] }
}

// This alone decides whether a recall gets 404. One with no flag that the viewer may see does, just
// as an unknown id does.
fn search(state: State, viewer: Viewer, recall: Str, extent: Extent) -> List<FlagKey> {
  claim succeeds == any key: FlagKey { is_in(state, viewer, recall, key) }
  claim if succeeds and extent is :all { are_flags_in(state, viewer, recall, result) }
  claim if fails error.Error(refusal) { identical(refusal, error.not_found()) }

  keys = if viewer.role is :customer {
    own_flags(state, viewer, recall, extent)
  } else if extent is :all {
    raised_by(state, recall)
  } else {
    state.flags.all_with_key(it => it.check, recall).limit(1).keys()
  }

  if keys.is_empty() { fail error.not_found() }
  keys
}

// The recall's flags that the viewer may see. With none it gets 404.
internal fn flags_in(state: State, viewer: Viewer, recall: Str) -> List<FlagKey> {
  claim succeeds == any key: FlagKey { is_in(state, viewer, recall, key) }
  claim if succeeds { are_flags_in(state, viewer, recall, result) }
  claim if fails error.Error(refusal) { identical(refusal, error.not_found()) }

  search(state, viewer, recall, :all)
}

// Gets 404 just when `flags_in` does, but stops at the first flag.
internal fn check_has_flag(state: State, viewer: Viewer, recall: Str) {
  _ = search(state, viewer, recall, :first)
}

// Pages through the certificates that may have such a flag, oldest first: all of a customer's own,
// or for staff, the recall's. `to_item` has to look the flag up, and give none if there isn't one.
// It's given the certificate's id alone, since a customer's walk has no flag's key to give.
internal fn page_of_candidates<Item: Owned>(
  state: State,
  viewer: Viewer,
  recall: Str,
  paging: Paging,
  to_item: fn(Str) -> Item?,
) -> Page<Item> {
  if viewer.role is :customer {
    own_certificates(state, viewer).page<Item>(paging.from, paging.limit, (id, _) => to_item(id))
  } else {
    flags = state.flags.all_with_key(it => it.check, recall)
    flags.page<Item>(paging.from, paging.limit, ((id, _), _) => to_item(id))
  }
}

internal fn own_flags_by_recall(state: State, customer: Viewer) -> Map<Text, List<FlagKey>> {
  claim if customer.role is :customer {
    every recall, keys in result { are_flags_in(state, customer, recall, keys) }
  }

  own_flags(state, customer, none, :all).group_by(it => it.1)
}

// The certificates in this unit that state at least this much.
pub data Threshold { uncertainty: Uncertainty, unit: Unit }

// A flag has to match each part that's given.
pub data Filter { status: Status? = none, subject: Text? = none, at_least: Threshold? = none }

// Whether the viewer may see this flag in the recall, and it's one that the filter asks for.
internal spec fn is_wanted(
  state: State,
  viewer: Viewer,
  recall: Str,
  filter: Filter,
  key: FlagKey,
) -> Bool {
  is_in(state, viewer, recall, key) and fits(state, key, filter)
}

spec fn fits(state: State, key: FlagKey, filter: Filter) -> Bool {
  Filter { status, subject, at_least } = filter
  state.certificates.row(key.0) is some(stored)
    and (subject is none or subject == stored.subject.id())
    and if status is some(wanted) { statuses.has_status(state, key, wanted) }
    and if at_least is some(least) {
      least.unit == stored.unit and least.uncertainty <= stored.uncertainty
    }
}

internal fn matches(state: State, key: FlagKey, filter: Filter) -> Bool {
  claim result == fits(state, key, filter)

  if filter.status is some(status) and statuses.status_of(state, key) != status { return false }
  certificate = state.cited(key.0)
  if filter.subject is some(subject) and certificate.subject.id() != subject { return false }
  least = filter.at_least else return true
  certificate.unit == least.unit and certificate.uncertainty >= least.uncertainty
}
