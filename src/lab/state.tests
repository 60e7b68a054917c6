// These break each rule in `State.rules` on purpose. The routes never do, so nothing else would
// notice if a rule were weakened.
import ../scenes { of_customer, of_standard }
import ./records { Acknowledgement, Outcome, Outside, Review, Subject }
import ./rows { certificate_citing, now }

// It sorts after every id in the lab that `is_allowed` begins with.
const new_id = "z"

fn outside_certificate(subject: Subject, corrects: Text? = none) -> Certificate {
  outside = Outside { lab: "National Lab", number: "N-1" }
  Certificate { ..certificate_citing([]), subject, outside, corrects }
}

const acme = Person { name: "Acme", role: :customer, token_hash: "hash" }

const block = Standard { name: "block" }
const failed_block = Standard { ..block, is_in_service: false }
const passed_block = Standard { ..block, last_good_check: new_id }

const failure = Check {
  standard: "s",
  outcome: :failed,
  note: "",
  checked_at: now,
  checked_by: "me",
  certificates_flagged: 1,
}

const open = Flag { standard: "s", raised_at: now }

const cleared = Flag {
  ..open,
  review: Review { decision: :cleared, reason: "fine", reviewed_at: now, reviewed_by: "me" },
}

// Whether the rules let this role make this edit, in a lab that has a row or two of each kind.
fn is_allowed(role: Role, make_edit: fn(edit State)) -> Bool {
  var before = State {}
  before.people.put("acme", acme)
  before.standards.put("s", block)
  before.standards.put("t", block)
  before.certificates.put("c2", certificate_citing([]))
  before.standards.put("u", Standard { ..block, certificate: "u2" })
  for id in ["u1", "u2"] {
    before.certificates.put(id, outside_certificate(of_standard("u")))
  }

  before.checks.put("k", failure)
  before.flags.put(("c2", "open"), open)
  before.flags.put(("c2", "cleared"), cleared)
  is_allowed_after(before, role, make_edit)
}

fn is_allowed_after(before: State, role: Role, make_edit: fn(edit State)) -> Bool {
  var after = copy before, tx = saved_state.fake_tx("me", now, role.level)
  make_edit(edit after)
  saved_state.run_rules(before, after, edit tx)
  tx.broken_rule is none
}

// Adds a check of the standard "s", and leaves that standard as given.
fn add_check(edit state: State, outcome: Outcome, standard: Standard) {
  state.checks.put(new_id, Check { ..failure, outcome })
  state.standards.put("s", standard)
}

test "only a manager adds a person, a standard, a check or a flag, or reviews a flag" {
  role = each(Role.all)
  person = Person { name: "Tom", role: :technician, token_hash: none }
  expect is_allowed(role, state => state.people.put("p", person)) == (role is :manager)
  expect is_allowed(role, state => state.standards.put(new_id, block)) == (role is :manager)
  expect is_allowed(role, state => add_check(edit state, :passed, passed_block))
    == (role is :manager)
  expect is_allowed(role, state => state.flags.put(("c2", "open"), cleared)) == (role is :manager)
  expect (role is :manager) == is_allowed(role, state => {
    add_check(edit state, :failed, failed_block)
    state.flags.put(("c2", new_id), open)
  })
}

test "only a person's token ever changes, and only a manager changes it" {
  role = each(Role.all)
  signed_out = Person { ..acme, token_hash: none }
  expect is_allowed(role, state => state.people.put("acme", signed_out)) == (role is :manager)
  expect not is_allowed(role, state => state.people.put("acme", Person { ..acme, name: "Bolt" }))
  expect not is_allowed(role, state => state.people.put("acme", Person {
    ..acme,
    role: :technician,
  }))

  expect not is_allowed(role, state => state.people.remove("acme"))
}

test "a manager begins a chain and a technician adds to it, each in their own name" {
  role = each(Role.all)
  (first, next) = (certificate_citing([]), certificate_citing(["c2"]))
  expect is_allowed(role, state => state.certificates.put(new_id, first)) == (role is :manager)
  expect is_allowed(role, state => state.certificates.put(new_id, next)) == (role is :technician)
  expect not is_allowed(
    role,
    state => state.certificates.put(new_id, certificate_citing(["c2"], "you")),
  )
}

test "only its own check passes or fails a standard, whether it's old or new" {
  (id, checked) = (each("t", new_id), each(passed_block, failed_block))
  expect not is_allowed(:manager, state => state.standards.put(id, checked))
  expect not is_allowed(:manager, state => {
    add_check(edit state, :passed, passed_block)
    state.standards.put(id, checked)
  })
}

test "a standard stands as its new check says" {
  (outcome, is_in_service) = (each(Outcome.all), each(true, false))
  last_good_check: Text? = each(none, "k", new_id)
  standard = Standard { ..block, is_in_service, last_good_check }
  expect is_allowed(:manager, state => add_check(edit state, outcome, standard))
    == (standard == if outcome is :passed { passed_block } else { failed_block })
}

test "only a failure withdraws a pass, and its standard goes back to the good check before" {
  var before = State {}
  before.standards.put("s", Standard { ..block, last_good_check: "k4" })
  for id in ["k1", "k2", "k4"] { before.checks.put(id, Check { ..failure, outcome: :passed }) }
  before.checks.put("k3", Check { ..failure, withdraws: "k2" })

  (outcome, pass) = (each(Outcome.all), each("k1", "k4"))
  last_good_check: Text? = each(none, "k1", "k2", "k3", "k4", new_id)
  expect (outcome is :failed and pass == "k4" and last_good_check == "k1")
    == is_allowed_after(before, :manager, state => {
      state.checks.put(new_id, Check { ..failure, outcome, withdraws: pass })
      state.standards.put("s", Standard {
        ..block,
        last_good_check,
        is_in_service: outcome is :passed,
      })
    })
}

test "a check is of a standard that exists" {
  stray = Check { ..failure, standard: "unknown" }
  expect not is_allowed(:manager, state => state.checks.put(new_id, stray))
}

test "a flag is only raised as its standard fails a check" {
  expect not is_allowed(:manager, state => state.flags.put(("c2", each("k", "unknown")), open))
  expect not is_allowed(:manager, state => {
    add_check(edit state, :passed, passed_block)
    state.flags.put(("c2", new_id), open)
  })

  expect not is_allowed(:manager, state => {
    add_check(edit state, :failed, failed_block)
    state.flags.put(("c2", new_id), Flag { ..open, standard: "t" })
  })
}

const upheld = Flag {
  ..open,
  review: Review { decision: :upheld, reason: "bad", reviewed_at: now, reviewed_by: "me" },
}

fn acknowledged(flag: Flag, note: Str? = "told", by: Str = "me") -> Flag {
  Flag { ..flag, acknowledgement: Acknowledgement { by, at: now, note } }
}

// Whether this role may turn one flag into the other, on a certificate of this customer's.
fn may_change_flag(role: Role, was: Flag, flag: Flag, customer: Str = "me") -> Bool {
  var before = State {}
  before.certificates.put("c", Certificate {
    ..certificate_citing([]),
    subject: of_customer(customer),
  })

  before.flags.put(("c", "k"), was)
  is_allowed_after(before, role, state => state.flags.put(("c", "k"), flag))
}

test "a flag is acknowledged by its customer or by a manager with a note, in their own name" {
  (role, customer, by) = (each(Role.all), each("me", "acme"), each("me", "acme"))
  note: Str? = each(none, "told")
  is_entitled = if note is none { role is :customer and customer == "me" } else { role is :manager }
  expect may_change_flag(role, upheld, acknowledged(upheld, note, by), customer)
    == (is_entitled and by == "me")
}

test "only an outstanding flag is acknowledged, and that's all that changes, for good" {
  for (was, flag) in [
    (open, acknowledged(open)),
    (open, acknowledged(upheld)),
    (cleared, acknowledged(cleared)),
    (upheld, acknowledged(cleared)),
    (acknowledged(upheld), upheld),
    (acknowledged(upheld), acknowledged(upheld, "told again")),
  ] {
    expect not may_change_flag(:manager, was, flag)
  }

  expect not is_allowed(:manager, state => {
    add_check(edit state, :failed, failed_block)
    state.flags.put(("c2", new_id), acknowledged(open))
  })
}

fn add_row(edit state: State, kind: Str, id: Str) {
  match kind {
    "standard" => state.standards.put(id, block)
    "certificate" => state.certificates.put(id, certificate_citing([]))
    else => {
      state.checks.put(id, failure)
      state.standards.put("s", failed_block)
    }
  }
}

test "a new standard, certificate or check sorts after all of those that came before it" {
  (newest, added) =
    (each("standard", "certificate", "check"), each("standard", "certificate", "check"))
  id = each("a", "x", "y", new_id)
  var before = State {}
  add_row(edit before, newest, "y")
  before.standards.put("s", block)
  if id == "y" and added == newest { return }  // That would be no new row.

  expect is_allowed_after(before, :manager, state => add_row(edit state, added, id))
    == (id == new_id)
}

test "a certificate only cites earlier ones" {
  (id, cited) = each(("c1", "c2"), (new_id, new_id), (new_id, "c0"))
  expect not is_allowed(:technician, state => state.certificates.put(id, certificate_citing([
    cited,
  ])))
}

test "a correction is of the same kind as its original, and for the same standard or customer" {
  (subject, original) =
    (each(of_customer("acme"), of_customer("bolt"), of_customer("u")), each("c2", "u1", "unknown"))
  correction = Certificate { ..certificate_citing([]), subject, corrects: original }
  expect is_allowed(:manager, state => state.certificates.put(new_id, correction))
    == (subject == of_customer("acme") and original == "c2")
}

test "only an outside certificate for the same standard corrects one" {
  (subject, is_outside) =
    (each(of_standard("u"), of_standard("s"), of_customer("u")), each(true, false))
  var correction = outside_certificate(subject, corrects: "u1")
  if not is_outside { correction.outside = none }
  expect is_allowed(:manager, state => state.certificates.put(new_id, correction))
    == (subject == of_standard("u") and is_outside)
}

test "an amendment never renews a standard" {
  (subject, measured_again) = (each(of_standard("u"), of_customer("acme")), each(true, false))
  days = each(-1, 0, 1)
  var before = State {}
  before.standards.put("u", block)
  before.certificates.put("c1", certificate_citing([]))
  original = Certificate { ..certificate_citing(["c1"]), subject }
  before.certificates.put("c2", original)

  valid_until = original.valid_until.plus_days(days) else panic("it's near 1970")
  correction = Certificate { ..original, corrects: "c2", measured_again, valid_until }
  expect (measured_again or days < 1 or subject == of_customer("acme"))
    == is_allowed_after(before, :technician, state => {
      state.certificates.put(new_id, correction)
      if measured_again and subject is :standard(_) {
        state.standards.put("u", Standard { ..block, certificate: new_id })
      }
    })
}

test "a standard is on its latest calibration, as it has been corrected" {
  corrects: Text? = each(none, "u1", "u2")
  current: Text? = each(none, "u1", "u2", new_id)
  expect (current == if corrects == "u1" { "u2" } else { new_id })
    == is_allowed(:manager, state => {
      state.certificates.put(new_id, outside_certificate(of_standard("u"), corrects))
      state.standards.put("u", Standard { ..block, certificate: current })
    })
}

test "a standard takes up a correction of an older certificate just if it was measured again" {
  (measured_again, current) = (each(true, false), each("u2", new_id))
  var before = State {}
  before.standards.put("u", Standard { ..block, certificate: "u2" })
  before.certificates.put("c1", certificate_citing([]))
  calibration = Certificate { ..certificate_citing(["c1"]), subject: of_standard("u") }
  for id in ["u1", "u2"] { before.certificates.put(id, calibration) }

  expect (measured_again == (current == new_id)) == is_allowed_after(before, :technician, state => {
    state.certificates.put(new_id, Certificate { ..calibration, corrects: "u1", measured_again })
    state.standards.put("u", Standard { ..block, certificate: current })
  })
}

test "a standard never goes back to an older certificate, or takes another's" {
  certificate: Text? = each(none, "u1", "c2", "unknown")
  expect not is_allowed(:manager, state => state.standards.put("u", Standard {
    ..block,
    certificate,
  }))

  expect not is_allowed(:manager, state => {
    state.certificates.put(new_id, outside_certificate(of_standard("u")))
    for id in ["u", "s"] {
      state.standards.put(id, Standard { ..block, certificate: new_id })
    }
  })
}

test "nobody rewrites or removes what's on record" {
  role = each(Role.all)
  reworded = Certificate { ..certificate_citing([]), measurement: "2 mm" }
  expect not is_allowed(role, state => state.certificates.put("c2", reworded))
  expect not is_allowed(role, state => state.certificates.remove("c2"))
  expect not is_allowed(role, state => state.checks.put("k", Check { ..failure, outcome: :passed }))
  expect not is_allowed(role, state => state.checks.remove("k"))
  expect not is_allowed(role, state => state.standards.remove("s"))
  expect not is_allowed(role, state => state.standards.put("s", Standard { name: "weight" }))
  expect not is_allowed(role, state => state.flags.remove(("c2", "open")))
  expect not is_allowed(role, state => state.flags.put(("c2", "cleared"), open))
  expect not is_allowed(role, state => {
    add_check(edit state, :failed, failed_block)
    state.flags.put(("c2", new_id), cleared)
  })
}
