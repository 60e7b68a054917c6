// These break each rule in `State.rules` on purpose. The routes never do, so nothing else would
// notice if a rule were weakened.
import time
import ./records { OwnStandard, Reference, Review }

const now = Moment.epoch()

fn certificate_citing(cited: [Str], issued_by: Str = "me") -> Certificate {
  Certificate {
    subject: :standard(OwnStandard { standard: "s" }),
    measurement: "1 mm",
    unit: "mm",
    contributions: [],
    references: cited.map(id => Reference {
      standard: "s",
      name: "block",
      certificate: id,
      uncertainty: 0,
    }),
    uncertainty: 0,
    outside: none,
    corrects: none,
    valid_until: time.date(now),
    issued_at: now,
    issued_by,
  }
}

const failure = Check {
  standard: "s",
  outcome: :failed,
  note: "",
  checked_at: now,
  checked_by: "me",
  certificates_flagged: 1,
}

const open = Flag { standard: "s", raised_at: now }

const cleared = Flag {
  ..open,
  review: Review { decision: :cleared, reason: "fine", reviewed_at: now, reviewed_by: "me" },
}

// Whether the rules let this role make this edit, in a lab that has a row or two of each kind.
fn is_allowed(role: Role, make_edit: fn(edit State)) -> Bool {
  var before = State {}
  before.standards.put("s", Standard { name: "block" })
  before.certificates.put("c2", certificate_citing([]))
  before.checks.put("k", failure)
  before.flags.put(("c2", "open"), open)
  before.flags.put(("c2", "cleared"), cleared)

  var after = copy before, tx = saved_state.fake_tx("me", now, role.level)
  make_edit(edit after)
  saved_state.run_rules(before, after, edit tx)
  tx.broken_rule is none
}

test "only a manager adds a person, a check or a flag, or reviews a flag" {
  role = each(Role.all)
  person = Person { name: "Tom", role: :technician, token_hash: none }
  expect is_allowed(role, state => state.people.put("p", person)) == (role is :manager)
  expect is_allowed(role, state => state.checks.put("k2", failure)) == (role is :manager)
  expect is_allowed(role, state => state.flags.put(("c2", "k2"), open)) == (role is :manager)
  expect is_allowed(role, state => state.flags.put(("c2", "open"), cleared)) == (role is :manager)
}

test "a manager begins a chain and a technician adds to it, each in their own name" {
  role = each(Role.all)
  (first, next) = (certificate_citing([]), certificate_citing(["c2"]))
  expect is_allowed(role, state => state.certificates.put("c3", first)) == (role is :manager)
  expect is_allowed(role, state => state.certificates.put("c3", next)) == (role is :technician)
  expect not is_allowed(
    role,
    state => state.certificates.put("c3", certificate_citing(["c2"], "you")),
  )
}

test "only a check passes or fails a standard" {
  checked = each(
    Standard { name: "block", last_good_check: "k" },
    Standard { name: "block", is_in_service: false },
  )
  expect not is_allowed(:manager, state => state.standards.put("s", checked))
  expect is_allowed(:manager, state => {
    state.standards.put("s", checked)
    state.checks.put("k2", failure)
  })
}

test "a certificate only cites earlier ones" {
  (id, cited) = each(("c1", "c2"), ("c3", "c3"), ("c3", "c0"))
  expect not is_allowed(:technician, state => state.certificates.put(id, certificate_citing([
    cited,
  ])))
}

test "nobody rewrites or removes what's on record" {
  role = each(Role.all)
  reworded = Certificate { ..certificate_citing([]), measurement: "2 mm" }
  expect not is_allowed(role, state => state.certificates.put("c2", reworded))
  expect not is_allowed(role, state => state.certificates.remove("c2"))
  expect not is_allowed(role, state => state.checks.put("k", Check { ..failure, outcome: :passed }))
  expect not is_allowed(role, state => state.checks.remove("k"))
  expect not is_allowed(role, state => state.standards.remove("s"))
  expect not is_allowed(role, state => state.flags.remove(("c2", "open")))
  expect not is_allowed(role, state => state.flags.put(("c2", "cleared"), open))
  expect not is_allowed(role, state => state.flags.put(("c2", "k2"), cleared))
}
