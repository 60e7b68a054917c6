// Plays random histories on the server and on a slow, plain model of the lab, and compares them.
// The model is written from SPEC.md, NOTES.md and the tickets, and shares no logic with the server.
import json { Json }
import random
import time
import server/scenarios { Reply, TestClient, day, kill, move_clock, start }
import ../recall_scenes {
  Verdict, acknowledge_for, acknowledge_own, expect_changed, expect_count_differs,
}
import ../scenes {
  Admitted, Job, add_standard, admit, correct_outside, expect_refusal, manager, of_customer,
  of_standard, outside_body, record_check, record_outside, review_flag, with_server, withdraw,
}
import ./records { Contribution, Name }

const standard_count = 5
const customer_count = 3

// Certificates, standards and customers are known by their positions.
type Owner = standard(Int) | customer(Int)

// `at` counts the steps so far.
data Sheet {
  id: Text = "",
  at: Int,
  owner: Owner,
  description: Name? = none,  // of a customer's instrument
  cites: List<Int>,
  unit: Text,
  last_day: Int,
  corrects: Int?,
  measured_again: Bool? = none,
  uncertainty: F64,
}

fn Sheet.amended(self) -> Int? {
  if @measured_again == false { @corrects } else { none }
}

// Counts up through the numbers with two figures, to the first that covers twice the uncertainty.
fn Sheet.expanded(self) -> Text {
  if @uncertainty == 0.0 { return "0" }
  for power in -10..=8 {
    for figures in 10..=99 {
      number = "{figures}e{power}".to_float() else panic("that's a number")
      if number >= 2.0 * @uncertainty { return number.to_fixed(max(-power, 0)) }
    }
  }

  panic("no uncertainty is that large")
}

// A true reason to refuse a certificate, with the id of what's at fault.
data Objection { status: Int, code: Text, about: Text? }

data Checked { id: Text, standard: Int, at: Int, passed: Bool, withdraws: Text? }
data Doubt { sheet: Int, check: Text, standard: Int, decision: Text? = none, told: Told? = none }
data Told { by: Text, note: Text? }

data Model {
  standards: List<Text>,
  today: Int = 0,
  sheets: List<Sheet> = [],
  checks: List<Checked> = [],
  doubts: List<Doubt> = [],
}

fn Model.correction_of(self, sheet: Int) -> Int? { @sheets.find_where(it => it.corrects == sheet) }

fn Model.as_corrected(self, sheet: Int) -> Int {
  @as_corrected(@correction_of(sheet) else return sheet)
}

// The latest measurement of the standard, as it has been amended or corrected.
fn Model.current(self, standard: Int) -> Int? {
  @as_corrected(try @sheets.find_last_where(it => {
    it.owner == :standard(standard) and (it.corrects is none or it.measured_again == true)
  }))
}

fn Model.standards_of(self, sheet: Int) -> List<Int> {
  @sheets[sheet].cites.map(cited => {
    :standard(standard) = @sheets[cited].owner else panic("only a standard's sheet is cited")
    standard
  })
}

// What a certificate would cite for this standard, if it amends that sheet or, with none, is new.
fn Model.to_cite(self, standard: Int, amended: Int?) -> Int? {
  original = amended else return @current(standard)
  @as_corrected(
    try @sheets[original].cites.first_where(it => @sheets[it].owner == :standard(standard))
  )
}

fn Model.is_flagged(self, sheet: Int) -> Bool {
  @doubts.any(it => it.sheet == sheet and it.decision != "cleared")
}

fn Model.is_in_service(self, standard: Int) -> Bool {
  @checks.last_where(it => it.standard == standard)?.passed != false
}

fn Model.last_good_check(self, standard: Int) -> Checked? {
  withdrawn = @checks.filter_map(it => it.withdraws)
  @checks.last_where(it => it.standard == standard and it.passed and not withdrawn.has(it.id))
}

// Those to resting work for `owner` on this sheet, or on any that it leads to.
fn Model.objections_to_chain(self, sheet: Int, owner: Owner) -> List<Objection> {
  link = @sheets[sheet]
  var codes = List<Text>()
  if link.last_day < @today { codes.push("expired_chain") }
  if @is_flagged(sheet) { codes.push("flagged_chain") }
  if @correction_of(sheet) is not none { codes.push("corrected_chain") }
  if link.owner == owner { codes.push("circular_chain") }

  codes.map(code => Objection { status: 409, code, about: link.id })
    + link.cites.flat_map(it => @objections_to_chain(it, owner))
}

fn Model.objections_to_using(self, standard: Int, wanted: Sheet) -> List<Objection> {
  about = @standards[standard]
  var found = List<Objection>()
  if not @is_in_service(standard) {
    found.push(Objection { status: 409, code: "failed_standard", about })
  }

  sheet = @current(standard)
    else return found + [Objection { status: 409, code: "uncertified_standard", about }]
  if @sheets[sheet].unit != wanted.unit {
    found.push(Objection { status: 422, code: "unit_mismatch", about })
  }

  found + @objections_to_chain(sheet, wanted.owner)
}

fn Model.objections_to_amending(
  self,
  original: Int,
  wanted: Sheet,
  used: [Int],
) -> List<Objection> {
  about = @sheets[original].id
  var found = wanted.cites.flat_map(it => @objections_to_chain(it, wanted.owner))
  if @is_flagged(original) {
    found.push(Objection { status: 409, code: "flagged_chain", about })
  }

  if wanted.owner is :standard(_) and wanted.last_day > @sheets[original].last_day {
    found.push(Objection { status: 422, code: "later_date", about })
  }

  if used.sorted() != @standards_of(original).sorted() {
    found.push(Objection { status: 422, code: "different_standards", about })
  }

  for standard in used {
    if @to_cite(standard, original) is some(cited) and @sheets[cited].unit != wanted.unit {
      found.push(Objection { status: 422, code: "unit_mismatch", about: @standards[standard] })
    }
  }

  found
}

// Every reason to refuse a certificate that names the standards `used`, or none if it's outside.
fn Model.objections(self, wanted: Sheet, used: [Int]) -> List<Objection> {
  var found = match wanted.amended() {
    some(original) => @objections_to_amending(original, wanted, used)
    none => used.flat_map(it => @objections_to_using(it, wanted))
  }

  if wanted.corrects is some(sheet) {
    original = @sheets[sheet]
    if original.owner != wanted.owner or original.cites.is_empty() != used.is_empty() {
      found.push(Objection { status: 422, code: "wrong_original", about: original.id })
    }

    if original.owner == wanted.owner
        and wanted.measured_again == true
        and original.description != wanted.description {
      found.push(Objection { status: 422, code: "different_instrument", about: original.id })
    }

    if @correction_of(sheet) is not none {
      found.push(Objection { status: 409, code: "already_corrected", about: original.id })
    }
  } else if wanted.last_day < @today {
    found.push(Objection { status: 422, code: "already_expired", about: none })
  }

  found
}

fn Model.relied_on(self, sheet: Int, standard: Int, since: Int) -> Bool {
  if @sheets[sheet].amended() is some(original) {
    return ([original] + @sheets[sheet].cites).any(it => @relied_on(it, standard, since))
  }

  @sheets[sheet].cites.any(cited => {
    (@sheets[cited].owner == :standard(standard) and @sheets[sheet].at > since)
      or @relied_on(cited, standard, since)
  })
}

const statuses: List<Text> = ["open", "cleared", "replaced", "acknowledged", "outstanding"]

fn Model.status(self, doubt: Doubt) -> Text {
  is_superseded =
    @sheets[doubt.sheet].owner is :standard(standard) and @current(standard) != doubt.sheet
  if doubt.decision is none { return "open" }
  if doubt.decision == "cleared" { return "cleared" }
  if @correction_of(doubt.sheet) is not none or is_superseded { return "replaced" }
  if doubt.told is not none { "acknowledged" } else { "outstanding" }
}

// Which of a recall's flags are meant. `least` is an uncertainty and its unit.
data Wish { status: Text? = none, owner: Owner? = none, least: (F64, Text)? = none }

fn Model.fits(self, doubt: Doubt, recall: Str, wish: Wish) -> Bool {
  sheet = @sheets[doubt.sheet]
  if wish.least is some((least, unit)) and (sheet.unit != unit or sheet.uncertainty < least) {
    return false
  }

  doubt.check == recall
    and (wish.owner is none or wish.owner == sheet.owner)
    and (wish.status is none or wish.status == @status(doubt))
}

data ShownRecall is Json { id: Text, standard: Text, counts: Map<Text, Int>, is_closed: Bool }

// The recall as it is for one owner, or with none, for the whole lab.
fn Model.recall(self, check: Checked, owner: Owner?) -> ShownRecall? {
  found = @doubts.filter(it => @fits(it, check.id, Wish { owner })).map(it => @status(it))
  if found.is_empty() { return none }
  ShownRecall {
    id: check.id,
    standard: @standards[check.standard],
    counts: Map.of(statuses, status => (status, found.count(it => it == status))),
    is_closed: found.all(it => it is "cleared" | "replaced" | "acknowledged"),
  }
}

// What a reader should be told of a certificate.
data Shown is Json {
  id: Text,
  unit: Text,
  coverage_factor: Int,
  expanded_uncertainty: Text,
  valid_until: Text,
  standards: List<ShownLink>,
  corrects: Text?,
  measured_again: Bool?,
  corrected_by: Text?,
  is_flagged: Bool,
  flags: List<ShownFlag>,
}

data ShownLink { certificate: Text }
data ShownFlag { check: Text, standard: Text, review: ShownReview?, acknowledgement: Told? }
data ShownReview { decision: Text }

fn Model.id_of(self, sheet: Int?) -> Text? { @sheets[try sheet].id }

fn Model.shown(self, sheet: Int) -> Shown {
  Sheet { id, unit, last_day, cites, corrects, measured_again, .. } = @sheets[sheet]
  Shown {
    id,
    unit,
    coverage_factor: 2,
    expanded_uncertainty: @sheets[sheet].expanded(),
    valid_until: date_of(last_day),
    standards: cites.map(it => ShownLink { certificate: @sheets[it].id }),
    corrects: @id_of(corrects),
    measured_again,
    corrected_by: @id_of(@correction_of(sheet)),
    is_flagged: @is_flagged(sheet),
    flags: @doubts.filter(it => it.sheet == sheet).map(it => ShownFlag {
      check: it.check,
      standard: @standards[it.standard],
      review: it.decision.map(decision => ShownReview { decision }),
      acknowledgement: it.told,
    }),
  }
}

// One owner's certificates, or with none, everyone's.
fn Model.list(self, owner: Owner?) -> List<Shown> {
  var list = List<Shown>()
  for at, sheet in @sheets {
    if owner is none or owner == sheet.owner { list.push(@shown(at)) }
  }

  list
}

// The two sides, and the dice.
type Game { tom: TestClient, customers: List<Admitted>, model: Model, dice: random.Rng }

fn date_of(days: Int) -> Text {
  "{time.Date.of(2027, 3, 1)?.plus_days(days) else panic("a history is short")}"
}

// A certificate to correct. It's usually one of the owner's that stands, of the right kind.
fn Game.pick_original(edit self, owner: Owner, is_outside: Bool) -> Int? {
  is_careful = @dice.below(4) != 0
  var choices = List<Int>()
  for at, sheet in @model.sheets {
    fits = sheet.owner == owner and sheet.cites.is_empty() == is_outside
    if not is_careful or (fits and @model.correction_of(at) is none) { choices.push(at) }
  }

  @dice.choice(choices)
}

// Now and then it's yesterday.
fn Game.pick_last_day(edit self) -> Int {
  @model.today + if @dice.below(15) == 0 { -1 } else { @dice.below(6) }
}

fn Game.pick_unit(edit self, usual: Str) -> Text {
  if @dice.below(10) != 0 { usual } else if usual == "um" { "mm" } else { "um" }
}

// Mostly one that's certified, in service and not the one being calibrated. If every choice were
// blind, most work would be refused at its first link, and there would be little to flag.
fn Game.pick_standard(edit self, owner: Owner) -> Int {
  blind = @dice.below(standard_count)
  if @dice.below(6) == 0 { return blind }
  var likely = List<Int>()
  for n in 0..standard_count {
    if owner != :standard(n) and @model.is_in_service(n) and @model.current(n) is not none {
      likely.push(n)
    }
  }

  @dice.choice(likely) else blind
}

// The server has to issue it if there's no objection, and otherwise give one of those.
fn Game.settle(edit self, reply: Reply, wanted: Sheet, used: [Int]) {
  objections = @model.objections(wanted, used)
  if not objections.is_empty() {
    expect reply.status() != 201
    about = json.parse(reply.body).at("about").opt_text()
    expect objections.has(Objection { status: reply.status(), code: reply.text_at("error"), about })
    return
  }

  expect reply.status() == 201
  stated = reply.text_at("uncertainty").to_float() else panic("an uncertainty is a number")
  expect -1e-12 <= stated - wanted.uncertainty <= 1.001e-9
  @model.sheets.push(Sheet { ..wanted, id: reply.text_at("id"), uncertainty: stated })
}

fn Game.record_outside(edit self, at: Int, standard: Int) {
  (last_day, unit, stated) = (@pick_last_day(), @pick_unit("um"), @dice.below(5))
  owner = Owner.standard(standard)
  corrects = if @dice.below(4) == 0 { @pick_original(owner, is_outside: true) } else { none }
  (id, body) = (@model.standards[standard], outside_body("{stated}", date_of(last_day), unit))
  reply = match corrects {
    some(original) => correct_outside(id, @model.sheets[original].id, body)
    none => record_outside(id, body)
  }

  wanted = Sheet { at, owner, cites: [], unit, last_day, corrects, uncertainty: F64(stated) }
  @settle(reply, wanted, [])
}

// An amendment usually names its original's standards, in any order.
fn Game.pick_standards(edit self, owner: Owner, amended: Int?) -> List<Int> {
  var used = if amended is some(original) { @model.standards_of(original) } else { [] }
  if used.is_empty() or @dice.below(8) == 0 {
    used = [@pick_standard(owner)]
    if @dice.below(3) == 0 { used.push_unique(@pick_standard(owner)) }
  }

  @dice.shuffle(edit used)
  used
}

const descriptions: List<Name> = ["Gauge 1", "gauge 1", "Gauge 2"]

// A correction usually has its original's.
fn Game.pick_description(edit self, corrects: Int?) -> Name {
  blind = descriptions[@dice.below(descriptions.size)]
  if @dice.below(2) == 0 { return blind }
  @model.sheets[corrects else return blind].description else blind
}

fn Game.issue(edit self, at: Int, owner: Owner) {
  corrects = if @dice.below(2) == 0 { @pick_original(owner, is_outside: false) } else { none }
  measured_again = if corrects is none { none } else { some(@dice.below(3) == 0) }
  amended = if measured_again == false { corrects } else { none }
  used = @pick_standards(owner, amended)
  cites = used.filter_map(it => @model.to_cite(it, amended))
  unit = @pick_unit(if cites.first() is some(cited) { @model.sheets[cited].unit } else { "um" })
  var last_day = @pick_last_day()

  // Most amendments of a standard's certificate would otherwise be refused for their date.
  if amended is some(original) and owner is :standard(_) and @dice.below(4) != 0 {
    last_day = min(last_day, @model.sheets[original].last_day)
  }

  own = List.filled_by(@dice.below(3), n => Contribution {
    source: "drift",
    uncertainty: if n == 0 { 4 } else { 0.5 },
  })

  description = @pick_description(corrects)
  job = Job {
    subject: match owner {
      :standard(n) => of_standard(@model.standards[n])
      :customer(n) => of_customer(@customers[n].id, description)
    },
    standards: used.map(it => @model.standards[it]),
    unit,
    contributions: own,
    valid_until: date_of(last_day),
    corrects: corrects.map(it => @model.sheets[it].id),
    measured_again,
  }

  parts = own.map(it => F64(it.uncertainty)) + cites.map(it => @model.sheets[it].uncertainty)
  uncertainty = parts.sum(it => it * it).sqrt()
  var wanted = Sheet { at, owner, cites, unit, last_day, corrects, measured_again, uncertainty }
  if owner is :customer(_) { wanted.description = description }
  @settle(job.send(@tom), wanted, used)
}

// Now and then, a check to withdraw. It's usually the standard's last good one.
fn Game.pick_withdrawn(edit self, standard: Int, passed: Bool) -> Text? {
  if @dice.below(if passed { 12 } else { 2 }) != 0 { return none }
  if @dice.below(4) == 0 { return @dice.choice(@model.checks)?.id }
  @model.last_good_check(standard)?.id
}

fn Game.check(edit self, at: Int, standard: Int, passed: Bool) {
  (id, outcome) = (@model.standards[standard], if passed { "passed" } else { "failed" })
  withdraws = @pick_withdrawn(standard, passed)
  reply = if withdraws is some(pass) {
    withdraw(id, pass, outcome)
  } else {
    record_check(id, outcome)
  }

  if withdraws is not none {
    if passed { return expect_refusal(reply, 422, "not_a_failure") }
    if withdraws != @model.last_good_check(standard)?.id {
      return expect_refusal(reply, 409, "not_last_good_check")
    }
  }

  check = reply.text_at("id")
  @model.checks.push(Checked { id: check, standard, at, passed, withdraws })
  since = @model.last_good_check(standard)?.at else -1
  for sheet in 0..@model.sheets.size {
    if not passed and @model.relied_on(sheet, standard, since) {
      @model.doubts.push(Doubt { sheet, check, standard })
    }
  }

  expect reply.int_at("certificates_flagged") == @model.doubts.count(it => it.check == check)
}

fn Game.review(edit self, decision: Str) {
  if @model.doubts.is_empty() { return }
  edit doubt = @model.doubts[@dice.below(@model.doubts.size)]
  reply = review_flag(@model.sheets[doubt.sheet].id, doubt.check, decision)
  expect reply.status() == if doubt.decision is none { 201 } else { 409 }
  if doubt.decision is none { doubt.decision = decision }
}

fn Game.subject_id(self, owner: Owner) -> Text {
  match owner {
    :standard(n) => @model.standards[n]
    :customer(n) => @customers[n].id
  }
}

// It's usually the owner of a flagged certificate, and a figure that one of those states.
fn Game.pick_wish(edit self, recall: Str) -> Wish {
  doubt = @dice.choice(@model.doubts.filter(it => it.check == recall)) else return Wish {}
  sheet = @model.sheets[doubt.sheet]
  var wish = Wish {}
  match @dice.below(8) {
    0 => wish.owner = :customer(@dice.below(customer_count))
    1..=3 => wish.owner = sheet.owner
    else => {}
  }

  if @dice.below(2) == 0 { wish.least = (sheet.uncertainty, @pick_unit(sheet.unit)) }
  wish
}

// It's usually right, if any flags fit.
fn Game.pick_expected(edit self, recall: Str, wish: Wish) -> Int {
  count = @model.doubts.count(it => @model.fits(it, recall, wish))
  if count == 0 or @dice.below(5) == 0 { 1 + @dice.below(3) } else { count }
}

// The server has to change all the flags that fit if that's how many were expected, and else none.
fn Game.settle_bulk(
  edit self,
  reply: Reply,
  recall: Str,
  wish: Wish,
  expected: Int,
  change: fn(edit Doubt),
) {
  fits = @model.doubts.map(it => @model.fits(it, recall, wish))
  count = fits.count(it => it)
  if count != expected { return expect_count_differs(reply, count) }
  expect_changed(reply, count)
  for at, is_chosen in fits {
    if is_chosen { change(edit @model.doubts[at]) }
  }
}

fn Game.review_in_bulk(edit self, decision: Str) {
  recall = @dice.choice(@model.doubts.filter(it => it.decision is none))?.check else return
  wish = Wish { ..@pick_wish(recall), status: "open" }
  verdict = Verdict {
    decision,
    expected: @pick_expected(recall, wish),
    subject: wish.owner.map(it => @subject_id(it)),
    min_uncertainty: wish.least.map(it => it.0.to_fixed(9)),
    unit: wish.least.map(it => it.1),
  }

  reply = verdict.send(recall)
  @settle_bulk(reply, recall, wish, verdict.expected, doubt => doubt.decision = decision)
}

fn Game.acknowledge(edit self, at: Int) {
  upheld = @dice.choice(@model.doubts.filter(it => it.decision == "upheld")) else return
  (recall, owner) = (upheld.check, @model.sheets[upheld.sheet].owner)
  wish = Wish { status: "outstanding", owner }
  expected = @pick_expected(recall, wish)
  (reply, told) = if owner is :customer(n) and @dice.below(3) != 0 {
    customer = @customers[n]
    (acknowledge_own(recall, customer.client, expected), Told { by: customer.id, note: none })
  } else {
    note = "call {at}"
    (acknowledge_for(recall, @subject_id(owner), note, expected), Told { by: "quinn", note })
  }

  @settle_bulk(reply, recall, wish, expected, doubt => doubt.told = told)
}

// The pages are short, so that most lists take several. `path` ends with `?` or `&`.
fn read_list<Item: Json + Owned>(reader: TestClient, path: Str, limit: Int = 4) -> List<Item> {
  var items = List<Item>(), from = ""
  loop {
    page = json.parse(reader.get("{path}limit={limit}&from={from}").body)
    items.append(page.at("items").decode<List<Item>>())
    from = page.at("next").opt_text() else return items
  }
}

fn Game.compare_as_customer(self, customer: Int) {
  (reader, own) = (@customers[customer].client, @model.list(:customer(customer)))
  expect read_list<Shown>(reader, "/certificates?") == own
  for id in @customers.map(it => it.id) + @model.standards {
    expected = if id == @customers[customer].id { own } else { [] }
    expect read_list<Shown>(reader, "/certificates?subject={id}&") == expected
  }

  unknown = reader.get("/certificates/unknown")
  expect unknown.status() == 404
  for at, sheet in @model.sheets {
    reply = reader.get("/certificates/{sheet.id}")
    if sheet.owner == :customer(customer) {
      expect json.decode<Shown>(reply.body) == @model.shown(at)
    } else {
      expect reply.status() == 404 and reply.body == unknown.body
    }
  }
}

data OpenFlag is Json { certificate: Text, check: Text }
data ShownCheck is Json { id: Text, outcome: Text, withdraws: Text? }
data Standing is Json { certificate: Text?, last_good_check: Text?, is_in_service: Bool }

fn Game.compare_as_staff(self, reader: TestClient) {
  expect read_list<Shown>(reader, "/certificates?") == @model.list(none)
  for n, customer in @customers {
    expect read_list<Shown>(reader, "/certificates?subject={customer.id}&")
      == @model.list(:customer(n))
  }

  for n, id in @model.standards {
    expect read_list<Shown>(reader, "/certificates?subject={id}&") == @model.list(:standard(n))

    checks = @model.checks.filter(it => it.standard == n)
    expect read_list<ShownCheck>(reader, "/standards/{id}/checks?") == checks.map(it => ShownCheck {
      id: it.id,
      outcome: if it.passed { "passed" } else { "failed" },
      withdraws: it.withdraws,
    })

    expect json.decode<Standing>(reader.get("/standards/{id}").body) == Standing {
      certificate: @model.id_of(@model.current(n)),
      last_good_check: @model.last_good_check(n)?.id,
      is_in_service: @model.is_in_service(n),
    }
  }

  open = @model.doubts.filter(it => it.decision is none).sorted_by(it => it.sheet)
  expect read_list<OpenFlag>(reader, "/open-flags?")
    == open.map(it => OpenFlag { certificate: @model.sheets[it.sheet].id, check: it.check })
}

data ShownStatus is Json { id: Text, expanded_uncertainty: Text, status: Text }
data ShownCustomer is Json { id: Text, counts: Map<Text, Int> }

fn Game.query_for(self, wish: Wish) -> Text {
  var query = ""
  if wish.status is some(status) { query.add("status={status}&") }
  if wish.owner is some(owner) { query.add("subject={@subject_id(owner)}&") }
  if wish.least is some((least, unit)) {
    query.add("min_uncertainty={least.to_fixed(9)}&unit={unit}&")
  }

  query
}

// `customer` is none if the reader is staff.
fn Game.compare_recalls(edit self, reader: TestClient, customer: Owner?) {
  expect read_list<ShownRecall>(reader, "/recalls?")
    == @model.checks.filter_map(it => @model.recall(it, customer))

  unknown = reader.get("/recalls/unknown")
  for check in copy @model.checks {
    path = "/recalls/{check.id}"
    reply = reader.get(path)
    recall = @model.recall(check, customer) else {
      expect reply.status() == 404 and reply.body == unknown.body
      continue
    }

    expect json.decode<ShownRecall>(reply.body) == recall
    visible = @model.doubts.filter(it => @model.fits(it, check.id, Wish { owner: customer }))
    status = if @dice.below(2) == 0 { @dice.choice(statuses) } else { none }
    for wish in [Wish {}, Wish { ..@pick_wish(check.id), status }] {
      expect read_list<ShownStatus>(reader, "{path}/certificates?{@query_for(wish)}")
        == visible.filter(it => @model.fits(it, check.id, wish)).map(it => ShownStatus {
          id: @model.sheets[it.sheet].id,
          expanded_uncertainty: @model.sheets[it.sheet].expanded(),
          status: @model.status(it),
        })
    }

    if customer is none { @compare_affected(reader, check) }
  }
}

fn Game.compare_affected(self, reader: TestClient, check: Checked) {
  var affected = List<ShownCustomer>()
  for n, customer in @customers {
    if @model.recall(check, :customer(n)) is some(theirs) {
      affected.push(ShownCustomer { id: customer.id, counts: theirs.counts })
    }
  }

  expect read_list<ShownCustomer>(reader, "/recalls/{check.id}/customers?", limit: 1) == affected
}

test "the server agrees with a plain model of the lab" (seed: u64) with scenarios {
  set_time_limit(120s)
  with_server(() => {
    standards = List.filled_by(standard_count, _ => add_standard("reference"))
    var game = Game {
      tom: admit("tom", "technician").client,
      customers: List.filled_by(customer_count, n => admit("customer-{n}", "customer")),
      model: Model { standards },
      dice: random.new(seed),
    }

    // The last standard begins with no certificate.
    for standard in 0..standard_count - 1 { game.record_outside(standard, standard) }

    for at in standard_count..170 {
      standard = game.dice.below(standard_count)
      match game.dice.below(45) {
        0..=5 => game.record_outside(at, standard)
        6..=17 => game.issue(at, :standard(standard))
        18..=26 => game.issue(at, :customer(game.dice.below(customer_count)))
        27..=30 => game.check(at, standard, passed: true)
        31..=33 => game.check(at, standard, passed: false)
        34..=36 => game.review("cleared")
        37 => game.review("upheld")
        38 => game.review_in_bulk("cleared")
        39..=40 => game.review_in_bulk("upheld")
        41..=42 => game.acknowledge(at)
        43 => {
          move_clock(day)
          game.model.today += 1
        }
        else => {
          kill()
          start([])
        }
      }
    }

    for reader in [manager(), game.tom] { game.compare_as_staff(reader) }
    for customer in 0..customer_count { game.compare_as_customer(customer) }
    game.compare_recalls(game.tom, none)
    for customer in 0..customer_count {
      game.compare_recalls(game.customers[customer].client, :customer(customer))
    }
  })
}
