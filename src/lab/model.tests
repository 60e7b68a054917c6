// Plays random histories on the server and on a slow, plain model of the lab, and compares them.
// The model is written from SPEC.md and NOTES.md, and shares no logic with the server.
import json
import random
import time
import server/scenarios { Reply, day, kill, move_clock, start }
import ../scenes {
  Job, Lab, add_standard, correct_outside, manager, of_customer, of_standard, outside_body,
  record_check, record_outside, review_flag, with_server,
}

const standard_count = 4

// Certificates and standards are known by their positions, and `at` counts the steps so far.
data Sheet {
  id: Text = "",
  at: Int,
  standard: Int?,  // none for the customer's
  cites: List<Int>,
  last_day: Int,
  corrects: Int?,
  uncertainty: F64,
}

data Checked { standard: Int, at: Int, passed: Bool }
data Doubt { sheet: Int, check: Text, decision: Text? = none }

data Model {
  today: Int = 0,
  sheets: List<Sheet> = [],
  checks: List<Checked> = [],
  doubts: List<Doubt> = [],
}

fn Model.correction_of(self, sheet: Int) -> Int? { @sheets.find_where(it => it.corrects == sheet) }

// The latest calibration of the standard, as it has been corrected.
fn Model.current(self, standard: Int) -> Int? {
  var sheet = try @sheets.find_last_where(it => it.standard == standard and it.corrects is none)
  while @correction_of(sheet) is some(correction) { sheet = correction }
  sheet
}

fn Model.is_flagged(self, sheet: Int) -> Bool {
  @doubts.any(it => it.sheet == sheet and it.decision != "cleared")
}

fn Model.is_sound(self, sheet: Int, for_standard: Int?) -> Bool {
  link = @sheets[sheet]
  link.last_day >= @today
    and not @is_flagged(sheet)
    and @correction_of(sheet) is none
    and link.standard != for_standard
    and link.cites.all(it => @is_sound(it, for_standard))
}

fn Model.may_use(self, standard: Int, for_standard: Int?) -> Bool {
  @checks.last_where(it => it.standard == standard)?.passed != false
    and @current(standard) is some(sheet)
    and @is_sound(sheet, for_standard)
}

fn Model.relied_on(self, sheet: Int, standard: Int, since: Int) -> Bool {
  @sheets[sheet].cites.any(cited => {
    (@sheets[cited].standard == standard and @sheets[sheet].at > since)
      or @relied_on(cited, standard, since)
  })
}

// The two sides, and the dice.
type Game { lab: Lab, standards: List<Text>, model: Model = Model {}, dice: random.Rng }

fn date_of(days: Int) -> Text {
  "{time.Date.of(2027, 3, 1)?.plus_days(days) else panic("a history is short")}"
}

// Now and then, one of the subject's certificates that hasn't been corrected yet.
fn Game.pick_original(edit self, standard: Int?, is_outside: Bool) -> Int? {
  sheet = try @model.sheets.find_last_where(
    it => it.standard == standard and it.cites.is_empty() == is_outside
  )
  if @dice.below(5) == 0 and @model.correction_of(sheet) is none { sheet } else { none }
}

fn Game.keep(edit self, reply: Reply, sheet: Sheet) {
  expect reply.status() == 201
  stated = reply.text_at("uncertainty").to_float() else panic("an uncertainty is a number")
  expect -1e-12 <= stated - sheet.uncertainty <= 1.001e-9
  @model.sheets.push(Sheet { ..sheet, id: reply.text_at("id"), uncertainty: stated })
}

fn Game.record_outside(edit self, at: Int, standard: Int) {
  (last_day, uncertainty) = (@model.today + @dice.below(6), @dice.below(5))
  corrects = @pick_original(standard, is_outside: true)
  body = outside_body("{uncertainty}", date_of(last_day))
  reply = match corrects {
    some(original) => correct_outside(@standards[standard], @model.sheets[original].id, body)
    none => record_outside(@standards[standard], body)
  }

  @keep(reply, Sheet { at, standard, cites: [], last_day, corrects, uncertainty: F64(uncertainty) })
}

fn Game.issue(edit self, at: Int, standard: Int?) {
  var used: List<Int> = [@dice.below(standard_count)]
  if @dice.below(3) == 0 { used.push_unique(@dice.below(standard_count)) }
  last_day = @model.today + @dice.below(6)
  corrects = @pick_original(standard, is_outside: false)
  job = Job {
    subject: if standard is some(n) {
      of_standard(@standards[n])
    } else {
      of_customer(@lab.ann.id)
    },
    standards: used.map(it => @standards[it]),
    valid_until: date_of(last_day),
    corrects: corrects.map(it => @model.sheets[it].id),
  }

  reply = job.send(@lab.tom)
  if not used.all(it => @model.may_use(it, standard)) {
    expect reply.status() == 409
    return
  }

  cites = used.filter_map(it => @model.current(it))
  uncertainty = (16.0 + cites.sum(it => @model.sheets[it].uncertainty.powi(2))).sqrt()
  @keep(reply, Sheet { at, standard, cites, last_day, corrects, uncertainty })
}

fn Game.check(edit self, at: Int, standard: Int, passed: Bool) {
  check = record_check(@standards[standard], if passed { "passed" } else { "failed" }).text_at("id")
  since = @model.checks.last_where(it => it.standard == standard and it.passed)?.at else -1
  @model.checks.push(Checked { standard, at, passed })
  if passed { return }

  for sheet in 0..@model.sheets.size {
    if @model.relied_on(sheet, standard, since) { @model.doubts.push(Doubt { sheet, check }) }
  }
}

fn Game.review(edit self, decision: Str) {
  if @model.doubts.is_empty() { return }
  edit doubt = @model.doubts[@dice.below(@model.doubts.size)]
  reply = review_flag(@model.sheets[doubt.sheet].id, doubt.check, decision)
  expect reply.status() == if doubt.decision is none { 201 } else { 409 }
  if doubt.decision is none { doubt.decision = decision }
}

fn Game.compare(self) {
  listed = manager().get("/certificates?limit=200").body
  doc = json.parse(listed)
  for sheet in 0..@model.sheets.size {
    item = doc.at("items").item(sheet)
    checks = @model.doubts.filter(it => it.sheet == sheet).map(it => it.check)
    expect item.at("flags").items().map(it => it.at("check").text()) == checks
    expect item.at("is_flagged").bool() == @model.is_flagged(sheet)
  }

  open = manager().get("/open-flags?limit=200").int_at("items.size")
  expect open == @model.doubts.count(it => it.decision is none)
}

test "the server agrees with a plain model of the lab" (seed: u64) with scenarios {
  set_time_limit(120s)
  with_server(() => {
    standards = List.filled_by(standard_count, _ => add_standard("reference"))
    var game = Game { lab: Lab(), standards, dice: random.new(seed) }
    for at in 0..80 {
      standard = game.dice.below(standard_count)
      match game.dice.below(40) {
        0..=5 => game.record_outside(at, standard)
        6..=18 => game.issue(at, standard)
        19..=25 => game.issue(at, none)
        26..=30 => game.check(at, standard, passed: true)
        31..=33 => game.check(at, standard, passed: false)
        34..=36 => game.review("cleared")
        37 => game.review("upheld")
        38 => {
          move_clock(day)
          game.model.today += 1
        }
        else => {
          kill()
          start([])
        }
      }
    }

    game.compare()
  })
}
