// A certificate's chain is the certificates that it cites, those that they cite, and so on up to
// other labs' certificates. New work is only issued on a chain in which every link is sound.
part proofs/chain

import graph
import time { Date }
import ./flagging
import ./records { Reference, Subject }
import ./refusals { Reason, Refusal }
import ./state { State }

// Whether the first of these certificates is among the references, and each one cites the next.
internal spec fn is_path(state: State, references: [Reference], path: [Text]) -> Bool {
  path.size > 0 and references.any(it => it.certificate == path[0]) and every at in 1..path.size {
    state.certificates.contents().get(path[at - 1]) is some(link)
      and link.references.any(it => it.certificate == path[at])
  }
}

// Whether the certificate is in date, isn't itself for `subject`, has only cleared flags, and
// hasn't been corrected.
internal spec fn is_sound(state: State, id: Text, subject: Subject, today: Date) -> Bool {
  state.certificates.row(id) is some(link)
    and today <= link.valid_until
    and link.subject != subject
    and flagging.has_only_cleared_flags(state, id)
    and state.is_corrected_by(id, none)
}

// Whether every certificate that the references lead to is sound, however far up it is.
internal spec fn is_sound_chain(
  state: State,
  references: [Reference],
  subject: Subject,
  today: Date,
) -> Bool {
  every path: [Text] {
    if is_path(state, references, path) { is_sound(state, path[path.size - 1], subject, today) }
  }
}

// Fails with the nearest fault in the chain that a certificate with these references would have.
internal fn check(state: State, references: [Reference], subject: Subject, today: Date) {
  claim succeeds == is_sound_chain(state, references, subject, today)

  links = graph.reachable(references.map(it => it.certificate), id => cited_by(state, id))
  for id in links {
    if fault(state, id, subject, today) is some(reason) {
      proof search_finds_paths(links.keys(), state, references, links.keys().find(id) else 0)
      fail Refusal { reason, about: id }
    }
  }

  prove every path: [Text] {
    if is_path(state, references, path) { links.has(path[path.size - 1]) }
  } by {
    path_stays_in(links, state, references, path)
  }
}

fn cited_by(state: State, id: Str) -> List<Text> {
  state.cited(id).references.map(it => it.certificate)
}

// Why a certificate for `subject` can't rest on the certificate `id`.
fn fault(state: State, id: Str, subject: Subject, today: Date) -> Reason? {
  claim (result is none) == is_sound(state, id, subject, today)

  link = state.cited(id)
  if link.subject == subject { return :circular_chain }
  if flagging.is_flagged(state, id) { return :flagged_chain }
  if state.correction_of(id) is not none { return :corrected_chain }
  if link.valid_until < today { return :expired_chain }
  none
}
