// Acknowledging an upheld flag records that its customer knows, or that its standard has been dealt
// with. It lifts nothing.
import error
import server/saved_state { Tx }
import ./access
import ./finding { Filter }
import ./flagging
import ./records { Acknowledgement, Flag, FlagKey, Justification, Role }
import ./selecting { Expected }
import ./state { State }

spec fn may_ask(role: Int, subject: Text?, note: Text?) -> Bool {
  match (subject, note) {
    (none, none) => role == Role.customer.level
    (some(_), some(text)) =>
      role == Role.manager.level and not text.is_blank() and text.size <= 2_000
    else => false
  }
}

// Acknowledges all of one subject's outstanding flags in the recall, and returns how many that is.
// A customer gives no subject or note, and a manager gives both.
pub fn acknowledge(
  edit state: State,
  tx: Tx,
  recall: Str,
  subject: Text?,
  note: Text?,
  expected: Expected,
) -> Int {
  spec wanted = Filter { status: :outstanding, subject: subject else tx.user_id }
  claim succeeds
    == (may_ask(tx.role, subject, note)
      and selecting.has_wanted(old state, access.writer_for(tx), recall, wanted, expected))
  claim if succeeds { result == expected } else { identical(state, old state) }

  // It acknowledges each wanted flag in the caller's name, and leaves every other as it was.
  claim if succeeds {
    every key: FlagKey {
      if finding.is_wanted(old state, access.writer_for(tx), recall, wanted, key) {
        state.flags.row(key) is some(flag)
          and (old state).flags.row(key) == Flag { ..flag, acknowledgement: none }
          and flag.acknowledgement is some(given)
          and given.by == tx.user_id
          and given.at == tx.now
          and given.note == note
      } else {
        state.flags.row(key) == (old state).flags.row(key)
      }
    }
  }

  // It never frees a certificate to be built on or amended.
  claim every id: Text {
    flagging.has_only_cleared_flags(state, id) == flagging.has_only_cleared_flags(old state, id)
  }

  writer = access.writer_for(tx)
  var filter = Filter { status: :outstanding, subject: writer.id }
  var acknowledgement = Acknowledgement { by: tx.user_id, at: tx.now, note: none }
  if writer.role is not :customer or subject is not none or note is not none {
    access.permit(tx.role, :acknowledge_for_another)
    filter.subject = error.check_field("subject", subject, "is needed")
    acknowledgement.note =
      error.check_field("note", Justification.of(note else ""), "must be 1 to 2,000 bytes of text")
  }

  keys = selecting.select(state, writer, recall, filter, expected)
  for key in keys {
    _ = state.flags.update(key, flag => flag.acknowledgement = acknowledgement)
  }

  keys.size
}
