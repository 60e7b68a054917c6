// The quality manager's review of flags. Each flag is reviewed only once.
import error
import server/http { Staff }
import server/saved_state { Tx }
import server/store { Page }
import ../paging { Paging }
import ./access
import ./finding { Filter, Threshold }
import ./records { Decision, Flag, FlagKey, Justification, Review, Role, Subject }
import ./selecting { Expected }
import ./state { State }

// Returns the flag as it now is.
pub fn review(
  edit state: State,
  tx: Tx,
  key: FlagKey,
  decision: Decision,
  reason: Justification,
) -> Flag {
  claim succeeds
    == (tx.role == Role.manager.level
      and (old state).flags.row(key) is some(was)
      and was.review is none)

  // It saves the manager's own decision and reason, on that flag alone.
  claim if succeeds {
    given = Review { decision, reason, reviewed_at: tx.now, reviewed_by: tx.user_id }
    (old state).flags.row(key) is some(was) and result == Flag { ..was, review: given }
  }

  claim if succeeds {
    state.flags.row(key) == result and state.flags.differs_only_at(old state.flags, key)
  }

  access.permit(tx.role, :review_flag)
  var flag = error.found(state.flags.get(key))
  if flag.review is not none {
    fail error.conflict("That flag has been reviewed.", code: "already_reviewed")
  }

  flag.review = Review { decision, reason, reviewed_at: tx.now, reviewed_by: tx.user_id }
  state.flags.put(key, flag)
  flag
}

// One decision about all of a recall's open flags that match `subject` and `at_least`.
pub data BulkReview {
  decision: Decision,
  reason: Justification,
  subject: Text?,
  at_least: Threshold?,
  expected: Expected,
}

spec fn reviewed(flag: Flag, tx: Tx, bulk: BulkReview) -> Flag {
  BulkReview { decision, reason, .. } = bulk
  Flag { ..flag, review: Review { decision, reason, reviewed_at: tx.now, reviewed_by: tx.user_id } }
}

// Returns how many flags it reviewed.
pub fn review_all(edit state: State, tx: Tx, recall: Str, bulk: BulkReview) -> Int {
  spec wanted = Filter { status: :open, subject: bulk.subject, at_least: bulk.at_least }
  claim succeeds
    == (tx.role == Role.manager.level
      and selecting.has_wanted(old state, access.writer_for(tx), recall, wanted, bulk.expected))
  claim if succeeds { result == bulk.expected } else { identical(state, old state) }

  // It gives each wanted flag the manager's review, and leaves every other as it was.
  claim if succeeds {
    every key: FlagKey {
      if finding.is_wanted(old state, access.writer_for(tx), recall, wanted, key) {
        (old state).flags.row(key) is some(was) and state.flags.row(key) == reviewed(was, tx, bulk)
      } else {
        state.flags.row(key) == (old state).flags.row(key)
      }
    }
  }

  access.permit(tx.role, :review_flag)
  filter = Filter { status: :open, subject: bulk.subject, at_least: bulk.at_least }
  keys = selecting.select(state, access.writer_for(tx), recall, filter, bulk.expected)
  for done, key in keys {
    invariant every other: FlagKey {
      state.flags.row(other)
        == if keys[..done].has(other) {
          (old state).flags.row(other).map(was => reviewed(was, tx, bulk))
        } else {
          (old state).flags.row(other)
        }
    }

    _ = review(edit state, tx, key, bulk.decision, bulk.reason)
  }

  keys.size
}

// The subject says whose certificate it is, and so who has to be told.
pub data Unreviewed { flag: Flag, subject: Subject }

// In the order that their certificates were issued, so a standard's comes before those that cite
// it.
pub fn open_flags(
  state: State,
  _reader: Staff<Text>,
  paging: Paging,
) -> Page<(FlagKey, Unreviewed)> {
  rows = state.flags.all_by(it => it.open)
  rows.page<(FlagKey, Unreviewed)>(paging.from, paging.limit, (key, flag) => {
    (key, Unreviewed { flag, subject: state.cited(key.0).subject })
  })
}
