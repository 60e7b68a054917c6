// What `State.rules` has proved of every route, beyond the rules that it also checks as the server
// runs. None of this is built into the program.
import ./state { State }

// What's true of the stored rows after any history.
internal spec fn is_consistent(state: State) -> Bool {
  has_sound_current_certificates(state) and has_every_original(state)
}

pub proof fn a_new_lab_is_consistent() { claim is_consistent(State {}) }

// New work never takes another standard's figures, or those that are known to be wrong.
spec fn has_sound_current_certificates(state: State) -> Bool {
  every id: Text {
    if state.standards.row(id)?.certificate is some(current) {
      state.certificates.row(current)?.subject is some(:standard(own))
        and own.standard == id
        and state.is_corrected_by(current, none)
    }
  }
}

spec fn has_every_original(state: State) -> Bool {
  every id: Text {
    if state.certificates.row(id)?.corrects is some(original) {
      state.certificates.row(original) is not none
    }
  }
}
