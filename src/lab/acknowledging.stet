// Acknowledging an upheld flag records that its customer knows, or that its standard has been dealt
// with. It lifts nothing.
import error
import server/saved_state { Tx }
import ./access
import ./recalling { Expected, Filter }
import ./records { Acknowledgement, Justification }
import ./state { State }

// Acknowledges all of one subject's outstanding flags in the recall, and returns how many that is.
// A customer gives no subject or note, and a manager gives both.
pub fn acknowledge(
  edit state: State,
  tx: Tx,
  recall: Str,
  subject: Text?,
  note: Text?,
  expected: Expected,
) -> Int {
  writer = access.writer_for(tx)
  var filter = Filter { status: :outstanding, subject: writer.id }
  var acknowledgement = Acknowledgement { by: tx.user_id, at: tx.now, note: none }
  if writer.role is not :customer or subject is not none or note is not none {
    access.permit(tx.role, :acknowledge_for_another)
    filter.subject = error.check_field("subject", subject, "is needed")
    acknowledgement.note =
      error.check_field("note", Justification.of(note else ""), "must be 1 to 2,000 bytes of text")
  }

  keys = recalling.select(state, writer, recall, filter, expected)
  for key in keys {
    _ = state.flags.update(key, flag => flag.acknowledgement = acknowledgement)
  }

  keys.size
}
