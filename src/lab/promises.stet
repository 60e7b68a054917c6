// What `State.rules` has proved of every route, beyond the rules that it also checks as the server
// runs. None of this is built into the program.
import time { Date }
import ./amending
import ./chain
import ./flagging
import ./issuing
import ./records { FlagKey }
import ./state { State }
import ./statuses

// Each new certificate states its doubt and has a sound chain. New work takes its standards'
// current figures, and an amendment takes its original's, as they've been corrected.
internal spec fn issues_soundly(before: State, after: State, today: Date) -> Bool {
  every id: Text {
    if before.certificates.row(id) is none and after.certificates.row(id) is some(certificate) {
      issuing.states_its_doubt(certificate)
        and chain.is_sound_chain(before, certificate.references, certificate.subject, today)
        and if certificate.amends() is some(original) {
          amending.may_amend(before, original, certificate.references, certificate.unit)
        } else {
          certificate.references.all(it => issuing.is_current(before, it, certificate.unit))
        }
    }
  }
}

// Nobody has measured a standard since the certificate that new work would cite for it was issued.
// Each certificate is of a measurement, except an amendment or a correction of an outside one.
internal spec fn ignores_no_measurement(state: State) -> Bool {
  every id: Text {
    if state.certificates.row(id) is some(certificate)
        and certificate.subject is :standard(own)
        and certificate.amends() is none
        and (certificate.outside is none or certificate.corrects is none) {
      state.standards.row(own.standard)?.certificate is some(current) and id <= current
    }
  }
}

// Each new failure has flagged the work since its standard's last good check, and no other.
internal spec fn flags_exactly(before: State, after: State) -> Bool {
  every id: Text {
    if before.checks.row(id) is none
        and after.checks.row(id) is some(check)
        and check.outcome is :failed {
      since = after.standards.row(check.standard)?.last_good_check else check.standard
      flagging.has_flagged_exactly(after, id, check.standard, since)
    }
  }
}

// No amendment is issued while its original is flagged, and each flag that its original gets later
// is raised on it too.
internal spec fn amendments_escape_no_flag(before: State, after: State) -> Bool {
  every id: Text {
    if after.certificates.row(id) is some(certificate) and certificate.amends() is some(original) {
      if before.certificates.row(id) is none {
        flagging.has_only_cleared_flags(after, original)
      } else {
        every check: Text {
          if flagging.has_flag(after, original, check)
              and not flagging.has_flag(before, original, check) {
            flagging.has_flag(after, id, check)
          }
        }
      }
    }
  }
}

// A correction settles its original's upheld flags. So while a flag may yet be upheld, or has been,
// a correction of any kind is for the very same instrument or standard.
internal spec fn replaces_like_with_like(before: State, after: State) -> Bool {
  every id: Text {
    if before.certificates.row(id) is none
        and after.certificates.row(id) is some(correction)
        and correction.corrects is some(original)
        and not flagging.has_only_cleared_flags(before, original) {
      before.certificates.row(original)?.subject == correction.subject
    }
  }
}

// A flag that's settled stays so, and a recorded check gets no more flags. So no recall reopens,
// either for the lab or for any one customer.
internal spec fn reopens_no_recall(before: State, after: State) -> Bool {
  every key: FlagKey {
    if before.flags.row(key) is not none {
      if statuses.is_settled(before, key) { statuses.is_settled(after, key) }
    } else {
      before.checks.row(key.1) is none or after.flags.row(key) is none
    }
  }
}

// Whether each of these certificates cites or amends the next, which is an earlier one.
spec fn leads_up(state: State, path: [Text]) -> Bool {
  every at in 1..path.size {
    path[at] < path[at - 1]
      and state.certificates.row(path[at - 1]) is some(link)
      and (link.references.any(it => it.certificate == path[at]) or link.amends() == path[at])
  }
}

// No work escapes its flag, however many certificates lie between it and the standard's use.
pub proof fn flags_reach_any_depth(
  state: State,
  check: Str,
  standard: Str,
  since: Str,
  path: [Text],
) {
  require flagging.has_flagged_exactly(state, check, standard, since)
  require path.size > 0, leads_up(state, path), path[path.size - 1] > since
  require state.certificates.row(path[path.size - 1]) is some(top)
    and flagging.has_used(top, standard)
  claim flagging.has_flag(state, path[0], check)

  if path.size > 1 {
    flags_reach_any_depth(state, check, standard, since, path[1..])
  }
}

// What's true of the stored rows after any history.
internal spec fn is_consistent(state: State) -> Bool {
  has_sound_current_certificates(state)
    and has_every_original(state)
    and has_every_flags_check(state)
    and has_true_last_good_checks(state)
    and has_every_withdrawn_check(state)
}

pub proof fn a_new_lab_is_consistent() {
  claim is_consistent(State {}) and ignores_no_measurement(State {})
}

// New work never takes another standard's figures, or those that are known to be wrong.
spec fn has_sound_current_certificates(state: State) -> Bool {
  every id: Text {
    if state.standards.row(id)?.certificate is some(current) {
      state.certificates.row(current)?.subject is some(:standard(own))
        and own.standard == id
        and state.is_corrected_by(current, none)
    }
  }
}

spec fn has_every_original(state: State) -> Bool {
  every id: Text {
    if state.certificates.row(id)?.corrects is some(original) {
      original < id and state.certificates.row(original) is not none
    }
  }
}

// A failure looks back to its standard's latest pass that isn't withdrawn, and no further.
spec fn has_true_last_good_checks(state: State) -> Bool {
  every id: Text {
    if state.standards.row(id)?.last_good_check is some(last) { state.is_good_check(id, last) }
  }
    and every id: Text, check: Text {
      if state.is_good_check(id, check) {
        state.standards.row(id)?.last_good_check is some(last) and check <= last
      }
    }
}

// This is why a new pass isn't already withdrawn.
spec fn has_every_withdrawn_check(state: State) -> Bool {
  every id: Text {
    if state.checks.row(id)?.withdraws is some(pass) { state.checks.row(pass) is not none }
  }
}

// This is why a new check starts with no flags.
spec fn has_every_flags_check(state: State) -> Bool {
  every key: FlagKey {
    if state.flags.row(key) is not none { state.checks.row(key.1) is not none }
  }
}
