// Where each of a recall's flags stands. A status is worked out when it's asked for and is never
// stored, so correcting a certificate or calibrating a standard needn't know about recalls.
import json { Json }
import ./records { FlagKey }
import ./state { State }

pub type Status = open | cleared | replaced | acknowledged | outstanding

internal fn status_of(state: State, key: FlagKey) -> Status {
  flag = state.flags.get(key) else panic("the key came from the table of flags")
  review = flag.review else return :open
  if review.decision is :cleared { return :cleared }
  if is_replaced(state, key.0) { return :replaced }
  if flag.acknowledgement is none { :outstanding } else { :acknowledged }
}

fn is_replaced(state: State, id: Str) -> Bool {
  if state.correction_of(id) is not none { return true }
  :standard(own) = state.cited(id).subject else return false
  state.standards.get(own.standard)?.certificate != id
}

// How many flags have each status.
pub data Counts is Json {
  open: Int,
  cleared: Int,
  replaced: Int,
  acknowledged: Int,
  outstanding: Int,
}

internal fn count(state: State, keys: [FlagKey]) -> Counts {
  statuses = keys.map(key => status_of(state, key))
  Counts {
    open: statuses.count(it => it is :open),
    cleared: statuses.count(it => it is :cleared),
    replaced: statuses.count(it => it is :replaced),
    acknowledged: statuses.count(it => it is :acknowledged),
    outstanding: statuses.count(it => it is :outstanding),
  }
}

pub fn Counts.is_closed(self) -> Bool { @open == 0 and @outstanding == 0 }
