// Reading recalls. A recall is a failed check that flagged anything. Each viewer's recalls are
// worked out from just the flags on the certificates that they may read.
import error
import server/http { Staff }
import server/store { Page }
import ../paging { Paging }
import ./access { Viewer }
import ./finding { Filter, are_flags_in, is_in, is_wanted }
import ./reading { Issued }
import ./records { Check, FlagKey }
import ./state { State }
import ./statuses { Counts, Status }

pub data Recall { standard: Text, counts: Counts }

// Whether it sums up the flags that the viewer may see, of which there are some, and no others.
spec fn is_summary(state: State, viewer: Viewer, id: Str, summary: Recall) -> Bool {
  state.checks.row(id)?.standard == summary.standard
    and any keys: [FlagKey] {
      keys.size > 0
        and are_flags_in(state, viewer, id, keys)
        and statuses.are_counts_of(state, keys, summary.counts)
    }
    and summary.counts.is_closed() == every key: FlagKey {
      if is_in(state, viewer, id, key) { statuses.is_settled(state, key) }
    }
}

pub fn recall(state: State, viewer: Viewer, id: Str) -> Recall {
  claim succeeds == any key: FlagKey { is_in(state, viewer, id, key) }
  claim if succeeds { is_summary(state, viewer, id, result) }
  claim if fails error.Error(refusal) { identical(refusal, error.not_found()) }

  counts = statuses.count(state, finding.flags_in(state, viewer, id))
  check = state.checks.get(id) else panic("a flag is saved with its check, and none is removed")
  Recall { standard: check.standard, counts }
}

// Oldest first.
pub fn recalls(state: State, viewer: Viewer, paging: Paging) -> Page<(Text, Recall)> {
  claim every (id, summary) in result.items { is_summary(state, viewer, id, summary) }

  if viewer.role is not :customer {
    return state.checks.all().page<(Text, Recall)>(paging.from, paging.limit, (id, check) => {
      (id, try sum_up(state, check, finding.raised_by(state, id)))
    })
  }

  own = finding.own_flags_by_recall(state, viewer)
  state.checks.all().page<(Text, Recall)>(paging.from, paging.limit, (id, check) => {
    (id, try sum_up(state, check, try own.get(id)))
  })
}

fn sum_up(state: State, check: Check, keys: [FlagKey]) -> Recall? {
  claim every viewer: Viewer, id: Text {
    if result is some(summary)
        and state.checks.row(id) == check
        and are_flags_in(state, viewer, id, keys) {
      is_summary(state, viewer, id, summary)
    }
  }

  if keys.is_empty() { return none }
  Recall { standard: check.standard, counts: statuses.count(state, keys) }
}

pub data Affected { name: Text, counts: Counts }

// The customers who have a flag in the recall, in the order that they were added.
pub fn customers(
  state: State,
  reader: Staff<Text>,
  recall: Str,
  paging: Paging,
) -> Page<(Text, Affected)> {
  keys = finding.flags_in(state, access.viewer_for(http.caller_of_staff(reader)), recall)
  by_subject = keys.group_by(key => Text(state.cited(key.0).subject.id()))
  state.people.all().page<(Text, Affected)>(paging.from, paging.limit, (id, person) => {
    (id, Affected { name: person.name, counts: statuses.count(state, try by_subject.get(id)) })
  })
}

// A certificate, and its status in one recall.
pub data Recalled { issued: Issued, status: Status }

// Oldest first.
pub fn certificates(
  state: State,
  viewer: Viewer,
  recall: Str,
  filter: Filter,
  paging: Paging,
) -> Page<(Text, Recalled)> {
  claim succeeds == any key: FlagKey { is_in(state, viewer, recall, key) }
  claim if fails error.Error(refusal) { identical(refusal, error.not_found()) }
  claim if succeeds {
    every (id, shown) in result.items {
      is_wanted(state, viewer, recall, filter, (id, recall))
        and reading.is_as_stored(state, id, shown.issued)
        and statuses.has_status(state, (id, recall), shown.status)
    }
  }

  page = finding.page_of_candidates<(Text, Recalled)>(state, viewer, recall, paging, id => {
    (id, try listed(state, viewer, (id, recall), filter))
  })

  // Any item shows that the viewer may see the recall, so only an empty page needs a search.
  if page.items.is_empty() {
    finding.check_has_flag(state, viewer, recall)
  } else {
    prove is_in(state, viewer, recall, (page.items[0].0, recall))
  }

  page
}

fn listed(state: State, viewer: Viewer, key: FlagKey, filter: Filter) -> Recalled? {
  claim if result is some(shown) {
    is_wanted(state, viewer, key.1, filter, key)
      and reading.is_as_stored(state, key.0, shown.issued)
      and statuses.has_status(state, key, shown.status)
  }

  if not state.flags.has(key) or not finding.matches(state, key, filter) { return none }
  issued = try reading.shown_to(viewer, state, key.0, state.cited(key.0))
  Recalled { issued, status: statuses.status_of(state, key) }
}
