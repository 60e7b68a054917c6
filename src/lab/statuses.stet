// Where each of a recall's flags stands. A status is worked out when it's asked for and is never
// stored, so correcting a certificate or calibrating a standard needn't know about recalls.
import json { Json }
import ./records { FlagKey }
import ./state { State }

pub type Status = open | cleared | replaced | acknowledged | outstanding

// Whether the certificate has been corrected, or is a standard's and is no longer its current one.
spec fn is_superseded(state: State, id: Str) -> Bool {
  not state.is_corrected_by(id, none)
    or (state.certificates.row(id)?.subject is some(:standard(own))
      and state.standards.row(own.standard)?.certificate != id)
}

internal spec fn has_status(state: State, key: FlagKey, status: Status) -> Bool {
  flag = state.flags.row(key) else return false
  is_upheld = flag.review?.decision == :upheld
  match status {
    :open => flag.review is none
    :cleared => flag.review?.decision == :cleared
    :replaced => is_upheld and is_superseded(state, key.0)
    :acknowledged =>
      is_upheld and not is_superseded(state, key.0) and flag.acknowledgement is not none
    :outstanding => is_upheld and not is_superseded(state, key.0) and flag.acknowledgement is none
  }
}

// Whether there's nothing left to do about the flag.
internal spec fn is_settled(state: State, key: FlagKey) -> Bool {
  has_status(state, key, :cleared)
    or has_status(state, key, :replaced)
    or has_status(state, key, :acknowledged)
}

internal fn status_of(state: State, key: FlagKey) -> Status {
  claim has_status(state, key, result)

  flag = state.flags.get(key) else panic("the key came from the table of flags")
  review = flag.review else return :open
  if review.decision is :cleared { return :cleared }
  if is_replaced(state, key.0) { return :replaced }
  if flag.acknowledgement is none { :outstanding } else { :acknowledged }
}

fn is_replaced(state: State, id: Str) -> Bool {
  if state.correction_of(id) is not none { return true }
  :standard(own) = state.cited(id).subject else return false
  state.standards.get(own.standard)?.certificate != id
}

// How many flags have each status.
pub data Counts is Json {
  open: Int,
  cleared: Int,
  replaced: Int,
  acknowledged: Int,
  outstanding: Int,
}

internal spec fn are_counts_of(state: State, keys: [FlagKey], counts: Counts) -> Bool {
  Counts { open, cleared, replaced, acknowledged, outstanding } = counts
  open == keys.count(key => has_status(state, key, :open))
    and cleared == keys.count(key => has_status(state, key, :cleared))
    and replaced == keys.count(key => has_status(state, key, :replaced))
    and acknowledged == keys.count(key => has_status(state, key, :acknowledged))
    and outstanding == keys.count(key => has_status(state, key, :outstanding))
}

internal fn count(state: State, keys: [FlagKey]) -> Counts {
  claim are_counts_of(state, keys, result)
  claim result.is_closed() == every key in keys { is_settled(state, key) }

  statuses = keys.map(key => status_of(state, key))
  Counts {
    open: statuses.count(it => it is :open),
    cleared: statuses.count(it => it is :cleared),
    replaced: statuses.count(it => it is :replaced),
    acknowledged: statuses.count(it => it is :acknowledged),
    outstanding: statuses.count(it => it is :outstanding),
  }
}

pub fn Counts.is_closed(self) -> Bool { @open == 0 and @outstanding == 0 }
