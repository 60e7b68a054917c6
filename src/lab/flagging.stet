// Flags on the certificates that relied on a standard which then failed a check.
import ./records { Certificate, Flag, FlagKey }
import ./state { State }

internal spec fn has_flag(state: State, certificate: Str, check: Str) -> Bool {
  state.flags.row((certificate, check)) is not none
}

// An amendment names its original's standards, but doesn't use them again.
internal spec fn has_used(certificate: Certificate, standard: Str) -> Bool {
  certificate.references.any(it => it.standard == standard) and certificate.amends() is none
}

// Whether the certificate cites or amends an earlier one that the check has flagged.
spec fn rests_on_flagged(state: State, id: Str, certificate: Certificate, check: Str) -> Bool {
  certificate.references.any(it => it.certificate < id and has_flag(state, it.certificate, check))
    or (certificate.amends() is some(original)
      and original < id
      and has_flag(state, original, check))
}

// Whether the check has flagged each certificate after `since` that used the standard or rests on
// one that it flagged, and no other. Only one set of certificates fits that.
internal spec fn has_flagged_exactly(state: State, check: Str, standard: Str, since: Str) -> Bool {
  every id: Text {
    has_flag(state, id, check)
      == (id > since
        and state.certificates.row(id) is some(certificate)
        and (rests_on_flagged(state, id, certificate, check) or has_used(certificate, standard)))
  }
}

internal spec fn has_flagged_nothing(state: State, check: Str) -> Bool {
  every id: Text { not has_flag(state, id, check) }
}

// Whether every flag is as it was, apart from any that this check raised.
internal spec fn has_same_flags_but(state: State, before: State, check: Str) -> Bool {
  every key: FlagKey {
    if key.1 != check { state.flags.row(key) == before.flags.row(key) }
  }
}

// Whether the only change to the flags is that this one was added to some certificates.
internal spec fn has_only_added(state: State, before: State, check: Str, flag: Flag) -> Bool {
  every key: FlagKey {
    state.flags.row(key) == before.flags.row(key)
      or (key.1 == check and before.flags.row(key) is none and state.flags.row(key) == flag)
  }
}

// Flags the work that relied on `flag.standard` after the id `since`, and returns how many
// certificates that is. It's all done in the change that records the check, so nobody can issue on
// a certificate that's still waiting for its flag.
internal fn raise(edit state: State, check: Str, since: Str, flag: Flag) -> Int {
  claim if has_flagged_nothing(old state, check) {
    has_flagged_exactly(state, check, flag.standard, since)
  }

  claim has_only_added(state, old state, check, flag)

  suspects = find_suspects(state, flag.standard, since)
  for id in suspects {
    invariant if has_flagged_nothing(old state, check) {
      every other: Text {
        has_flag(state, other, check) == (suspects.has(other) and not _rest.has(other))
      }
    }

    state.flags.insert((id, check), flag)
  }

  suspects.size
}

spec fn is_due(state: State, id: Str, standard: Str, suspects: Set<Text>) -> Bool {
  state.certificates.row(id) is some(certificate)
    and (certificate.references.any(it => it.certificate < id and suspects.has(it.certificate))
      or match certificate.amends() {
        some(original) => original < id and suspects.has(original)
        none => certificate.references.any(it => it.standard == standard)
      })
}

// A certificate only cites or amends earlier ones, so one pass in the order of issue reaches any
// depth. The pass may cover all of the lab's work, so it keeps nothing of the certificates that it
// leaves alone.
fn find_suspects(state: State, standard: Str, since: Str) -> Set<Text> {
  claim every id: Text {
    result.has(id) == (id > since and is_due(state, id, standard, result))
  }

  var suspects = Set<Text>()
  for row in state.certificates.all().after(since) {
    // The walk is in order, so what's left of it comes after all that it has passed.
    invariant every left: Text, other: Text {
      if _rest.rows_left().has(left)
          and other > left
          and state.certificates.row(other) is not none {
        _rest.rows_left().has(other)
      }
    }

    invariant every other: Text {
      suspects.has(other)
        == (other > since
          and not _rest.rows_left().has(other)
          and is_due(state, other, standard, suspects))
    }

    if is_suspect(row.value(), standard, suspects) { suspects.add(row.key()) }
  }

  suspects
}

fn is_suspect(certificate: Certificate, standard: Str, suspects: Set<Text>) -> Bool {
  is_in_doubt = match certificate.kind() {
    :amendment(original) => suspects.has(original)
    :fresh | :remeasurement | :other_correction =>
      certificate.references.any(it => it.standard == standard)
  }

  is_in_doubt or certificate.references.any(it => suspects.has(it.certificate))
}

// Whether these are all of the certificate's flags as they're stored, each once, oldest first.
internal spec fn are_flags_on(state: State, certificate: Str, flags: [(Text, Flag)]) -> Bool {
  every (check, flag) in flags { state.flags.row((certificate, check)) == flag }
    and every check: Text {
      if has_flag(state, certificate, check) { flags.any(it => it.0 == check) }
    }
    and every at in 1..flags.size { flags[at - 1].0 < flags[at].0 }
}

// Each flag comes with the id of the check that raised it.
internal fn flags_on(state: State, certificate: Str) -> List<(Text, Flag)> {
  claim are_flags_on(state, certificate, result)

  state.flags.all().under(certificate).to_list().map((((_, check), flag)) => (check, flag))
}

internal spec fn has_only_cleared_flags(state: State, certificate: Str) -> Bool {
  every check: Text {
    if state.flags.row((certificate, check)) is some(flag) {
      flag.review is some(review) and review.decision is :cleared
    }
  }
}

internal fn is_flagged(state: State, certificate: Str) -> Bool {
  claim result == not has_only_cleared_flags(state, certificate)

  for row in state.flags.all().under(certificate) {
    if row.value().stands() {
      prove state.flags.row((certificate, row.key().1)) == row.value()
      return true
    }
  }

  false
}
