// The periodic checks of standards.
import error
import server/http { Staff }
import server/saved_state { Tx }
import server/store { Page }
import ../paging { Paging }
import ./access
import ./flagging
import ./records { Check, Flag, Note, Outcome, Role }
import ./state { State }

// Returns the new check and its id. A failure may withdraw the standard's last good check.
pub fn record(
  edit state: State,
  edit tx: Tx,
  standard_id: Str,
  outcome: Outcome,
  note: Note,
  withdraws: Text?,
) -> (Text, Check) {
  claim succeeds
    == (old tx.role == Role.manager.level
      and (old state).standards.row(standard_id) is some(before)
      and (withdraws is none or (outcome is :failed and withdraws == before.last_good_check)))

  // It saves one check, which says what the manager said.
  claim if succeeds {
    (id, check) = result
    state.checks.row(id) == check and state.checks.differs_only_at(old state.checks, id)
  }

  claim if succeeds {
    (_, check) = result
    check.standard == standard_id
      and check.outcome == outcome
      and check.note == note
      and check.withdraws == withdraws
      and check.checked_at == old tx.now
      and check.checked_by == old tx.user_id
  }

  // It leaves the other standards alone, and the other checks' flags.
  claim if succeeds {
    state.standards.differs_only_at(old state.standards, standard_id)
  }

  claim if succeeds { flagging.has_same_flags_but(state, old state, result.0) }

  // A new id has no flags yet. promises.stet proves that, from the rows that routes can save.
  claim if succeeds and flagging.has_flagged_nothing(old state, result.0) {
    state.standards.row(standard_id) is some(after) and match outcome {
      :passed => flagging.has_flagged_nothing(state, result.0)
      :failed => flagging.has_flagged_exactly(
        state,
        result.0,
        standard_id,
        after.last_good_check else standard_id,
      )
    }
  }

  claim if succeeds {
    state.standards.row(standard_id) is some(after)
      and after.is_in_service == (outcome is :passed)
      and after.last_good_check == match (outcome, withdraws) {
        (:passed, _) => some(result.0)
        (:failed, none) => (old state).standards.row(standard_id)?.last_good_check
        (:failed, some(pass)) => (old state).good_check_before(standard_id, pass)
      }
  }

  access.permit(tx.role, :record_check)
  var standard = error.found(state.standards.get(standard_id))
  if withdraws is some(pass) {
    if outcome is :passed {
      fail error.new(422, "Only a failed check can withdraw another.", code: "not_a_failure")
    }

    if pass != standard.last_good_check {
      fail error.conflict("That isn't the standard's last good check.", code: "not_last_good_check")
    }

    standard.last_good_check = state.good_check_before(standard_id, pass)
  }

  id = tx.new_id()
  var certificates_flagged = 0
  match outcome {
    :passed => {
      standard.last_good_check = id
      standard.is_in_service = true
    }
    :failed => {
      standard.is_in_service = false

      // If it has no good check, all that came after its own registration is in doubt.
      since = standard.last_good_check else standard_id
      flag = Flag { standard: standard_id, raised_at: tx.now }
      certificates_flagged = flagging.raise(edit state, id, since, flag)
    }
  }

  check = Check {
    standard: standard_id,
    outcome,
    note,
    checked_at: tx.now,
    checked_by: tx.user_id,
    certificates_flagged,
    withdraws,
  }

  state.standards.put(standard_id, standard)
  state.checks.insert(id, check)
  (id, check)
}

// Oldest first.
pub fn history(
  state: State,
  _reader: Staff<Text>,
  standard: Str,
  paging: Paging,
) -> Page<(Text, Check)> {
  if not state.standards.has(standard) { fail error.not_found() }
  rows = state.checks.all_with_key(it => it.standard, standard)
  rows.page<(Text, Check)>(paging.from, paging.limit, (id, check) => (id, check))
}
