// A certificate's chain is the certificates that it cites, those that they cite, and so on up to
// other labs' certificates. New work is only issued on a chain in which every link is sound.
import graph
import time { Date }
import ./flagging
import ./records { Reference, Subject }
import ./refusals { Reason, Refusal }
import ./state { State }

// Fails with the nearest fault in the chain that a certificate with these references would have.
internal fn check(state: State, references: [Reference], subject: Subject, today: Date) {
  links = graph.reachable(references.map(it => it.certificate), id => cited_by(state, id))
  for id in links {
    if fault(state, id, subject, today) is some(reason) { fail Refusal { reason, about: id } }
  }
}

fn cited_by(state: State, id: Str) -> List<Text> {
  state.cited(id).references.map(it => it.certificate)
}

// Why a certificate for `subject` can't rest on the certificate `id`.
fn fault(state: State, id: Str, subject: Subject, today: Date) -> Reason? {
  link = state.cited(id)
  if link.subject == subject { return :circular_chain }
  if flagging.is_flagged(state, id) { return :flagged_chain }
  if state.correction_of(id) is not none { return :corrected_chain }
  if link.valid_until < today { return :expired_chain }
  none
}
