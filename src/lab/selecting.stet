// Selecting the flags that a bulk review or an acknowledgement is to change.
import error
import ./access { Viewer }
import ./finding { Filter, flags_in, has_no_repeats, is_in, is_wanted, matches }
import ./records { FlagKey }
import ./state { State }

// How many flags a caller means to change.
pub type Expected = Int where it >= 1, "must be a whole number from 1 up"

// Another number of flags match, so none was changed.
pub data CountDiffers { count: Int }

spec fn are_wanted(
  state: State,
  viewer: Viewer,
  recall: Str,
  filter: Filter,
  keys: [FlagKey],
) -> Bool {
  has_no_repeats(keys) and every key: FlagKey {
    keys.has(key) == is_wanted(state, viewer, recall, filter, key)
  }
}

// Whether just this many flags are wanted.
internal spec fn has_wanted(
  state: State,
  viewer: Viewer,
  recall: Str,
  filter: Filter,
  count: Int,
) -> Bool {
  any keys: [FlagKey] {
    keys.size == count and are_wanted(state, viewer, recall, filter, keys)
  }
}

// The flags that a change is to be made to. It can't be undone, so the caller says how many they
// mean, and one that has appeared since they looked isn't swept up.
internal fn select(
  state: State,
  viewer: Viewer,
  recall: Str,
  filter: Filter,
  expected: Expected,
) -> List<FlagKey> {
  claim if succeeds {
    result.size == expected and are_wanted(state, viewer, recall, filter, result)
  }

  claim every keys: [FlagKey] {
    if keys.size == expected and are_wanted(state, viewer, recall, filter, keys) { succeeds }
  }

  claim if fails CountDiffers(found) { has_wanted(state, viewer, recall, filter, found.count) }
  claim if not any key: FlagKey { is_in(state, viewer, recall, key) } {
    fails error.Error(refusal) and identical(refusal, error.not_found())
  }

  keys = flags_in(state, viewer, recall).filter(key => matches(state, key, filter))
  prove every others: [FlagKey] {
    if are_wanted(state, viewer, recall, filter, others) { others.size == keys.size }
  } by {
    pigeonhole(keys, it => it, others)
    pigeonhole(others, it => it, keys)
  }

  if keys.size != expected { fail CountDiffers { count: keys.size } }
  keys
}
