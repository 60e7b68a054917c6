// Finding the flags in a recall that a viewer may see, and those of them that a filter asks for.
import error
import ./access { Viewer }
import ./reading
import ./records { FlagKey, Unit }
import ./state { State }
import ./statuses { Status }
import ./uncertainty { Uncertainty }

// Whether it's one of the recall's flags, and the viewer may see it.
internal spec fn is_in(state: State, viewer: Viewer, recall: Str, key: FlagKey) -> Bool {
  key.1 == recall
    and state.flags.row(key) is not none
    and (viewer.role is not :customer
      or (state.certificates.row(key.0) is some(stored) and reading.is_for(viewer, stored)))
}

internal spec fn has_no_repeats(keys: [FlagKey]) -> Bool { keys.all_distinct(it => it) }

// Whether these are just those flags, each once.
internal spec fn are_flags_in(state: State, viewer: Viewer, recall: Str, keys: [FlagKey]) -> Bool {
  has_no_repeats(keys) and every key: FlagKey { keys.has(key) == is_in(state, viewer, recall, key) }
}

internal fn raised_by(state: State, check: Str) -> List<FlagKey> {
  claim has_no_repeats(result)
  claim every key: FlagKey {
    result.has(key) == (key.1 == check and state.flags.row(key) is not none)
  }

  state.flags.all_with_key(it => it.check, check).keys()
}

// The flags on a customer's certificates. It doesn't walk anyone else's, or the wait would tell the
// customer how many there are.
fn own_flags(state: State, customer: Viewer) -> List<FlagKey> {
  claim has_no_repeats(result)
  claim if customer.role is :customer {
    every key: FlagKey { result.has(key) == is_in(state, customer, key.1, key) }
  }

  var keys = List<FlagKey>()
  ids = state.certificates.all_with_key(it => it.subject, customer.id).keys()
  for done, id in ids {
    invariant has_no_repeats(keys)
    invariant if customer.role is :customer {
      every key: FlagKey {
        keys.has(key) == (ids[..done].has(key.0) and is_in(state, customer, key.1, key))
      }
    }

    invariant every key in keys { ids[..done].has(key.0) }

    keys.append(flags_shown_on(state, customer, id))
  }

  keys
}

fn flags_shown_on(state: State, viewer: Viewer, id: Str) -> List<FlagKey> {
  claim has_no_repeats(result)
  claim every key: FlagKey {
    result.has(key) == (key.0 == id and is_in(state, viewer, key.1, key))
  }

  keys = state.flags.all().under(id).keys()
  if keys.is_empty() or viewer.may_read(state.cited(id)) { keys } else { [] }
}

// The recall's flags that the viewer may see. With none it gets 404, as an unknown id does.
internal fn flags_in(state: State, viewer: Viewer, recall: Str) -> List<FlagKey> {
  claim succeeds == any key: FlagKey { is_in(state, viewer, recall, key) }
  claim if succeeds { are_flags_in(state, viewer, recall, result) }
  claim if fails error.Error(refusal) { identical(refusal, error.not_found()) }

  keys = if viewer.role is :customer {
    own_flags(state, viewer).filter(key => key.1 == recall)
  } else {
    raised_by(state, recall)
  }

  if keys.is_empty() { fail error.not_found() }
  keys
}

internal fn own_flags_by_recall(state: State, customer: Viewer) -> Map<Text, List<FlagKey>> {
  claim if customer.role is :customer {
    every recall, keys in result { are_flags_in(state, customer, recall, keys) }
  }

  own_flags(state, customer).group_by(it => it.1)
}

// The certificates in this unit that state at least this much.
pub data Threshold { uncertainty: Uncertainty, unit: Unit }

// A flag has to match each part that's given.
pub data Filter { status: Status? = none, subject: Text? = none, at_least: Threshold? = none }

// Whether the viewer may see this flag in the recall, and it's one that the filter asks for.
internal spec fn is_wanted(
  state: State,
  viewer: Viewer,
  recall: Str,
  filter: Filter,
  key: FlagKey,
) -> Bool {
  is_in(state, viewer, recall, key) and fits(state, key, filter)
}

spec fn fits(state: State, key: FlagKey, filter: Filter) -> Bool {
  Filter { status, subject, at_least } = filter
  state.certificates.row(key.0) is some(stored)
    and (subject is none or subject == stored.subject.id())
    and if status is some(wanted) { statuses.has_status(state, key, wanted) }
    and if at_least is some(least) {
      least.unit == stored.unit and least.uncertainty <= stored.uncertainty
    }
}

internal fn matches(state: State, key: FlagKey, filter: Filter) -> Bool {
  claim result == fits(state, key, filter)

  if filter.status is some(status) and statuses.status_of(state, key) != status { return false }
  certificate = state.cited(key.0)
  if filter.subject is some(subject) and certificate.subject.id() != subject { return false }
  least = filter.at_least else return true
  certificate.unit == least.unit and certificate.uncertainty >= least.uncertainty
}
