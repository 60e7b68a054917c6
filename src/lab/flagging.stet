// Flags on the certificates that relied on a standard which then failed a check.
import ./records { Certificate, Flag }
import ./state { State }

// Flags the work that relied on `flag.standard` after the id `since`, and returns how many
// certificates that is. It's all done in the change that records the check, so nobody can issue on
// a certificate that's still waiting for its flag.
internal fn raise(edit state: State, check: Str, since: Str, flag: Flag) -> Int {
  suspects = find_suspects(state, flag.standard, since)
  for id in suspects { state.flags.insert((id, check), flag) }
  suspects.size
}

// A certificate only cites earlier ones, so one pass in the order of issue reaches any depth.
fn find_suspects(state: State, standard: Str, since: Str) -> Set<Text> {
  var suspects = Set<Text>()
  for row in state.certificates.all().after(since) {
    if is_suspect(row.value(), standard, suspects) { suspects.add(row.key()) }
  }

  suspects
}

fn is_suspect(certificate: Certificate, standard: Str, suspects: Set<Text>) -> Bool {
  certificate.references.any(it => it.standard == standard or suspects.has(it.certificate))
}

// A certificate's flags, oldest first, each with the id of the check that raised it.
internal fn flags_on(state: State, certificate: Str) -> List<(Text, Flag)> {
  state.flags.all().under(certificate).to_list().map((((_, check), flag)) => (check, flag))
}

internal spec fn has_only_cleared_flags(state: State, certificate: Str) -> Bool {
  every check: Text {
    if state.flags.row((certificate, check)) is some(flag) {
      flag.review is some(review) and review.decision is :cleared
    }
  }
}

internal fn is_flagged(state: State, certificate: Str) -> Bool {
  claim result == not has_only_cleared_flags(state, certificate)

  state.flags.all().under(certificate).values().any(flag => flag.stands())
}
