// The stored data, and the rules that every change has to follow. The tables are internal to this
// folder, so a route only reaches them through functions that ask who is calling.
import error
import system
import time
import server/saved_state { Tx }
import server/store
import ./promises
import ./records { Certificate, Check, Flag, OwnStandard, Person, Role, Standard }
import ./statuses

pub data PersonIndexes { token_hash: store.Index<Text> }

pub PersonIndexes is store.Indexes<Text, Person> {
  fn add_keys(edit self, _id: Text, person: Person) {
    if person.token_hash is some(hash) { @token_hash.add_unique(hash) }
  }
}

pub data CertificateIndexes { subject: store.Index<Text>, corrects: store.Index<Text> }

pub CertificateIndexes is store.Indexes<Text, Certificate> {
  fn add_keys(edit self, _id: Text, certificate: Certificate) {
    @subject.add(certificate.subject.id())
    if certificate.corrects is some(original) { @corrects.add_unique(original) }
  }
}

pub data CheckIndexes { standard: store.Index<Text>, withdraws: store.Index<Text> }

pub CheckIndexes is store.Indexes<Text, Check> {
  fn add_keys(edit self, _id: Text, check: Check) {
    @standard.add(check.standard)
    if check.withdraws is some(pass) { @withdraws.add_unique(pass) }
  }
}

// `open` has the flags that await review, by certificate.
pub data FlagIndexes { open: store.Index<Text>, check: store.Index<Text> }

pub FlagIndexes is store.Indexes<(Text, Text), Flag> {
  fn add_keys(edit self, key: (Text, Text), flag: Flag) {
    if flag.review is none { @open.add(key.0) }
    @check.add(key.1)
  }
}

// Every id comes from `tx.new_id()`, so ids are in the order that things happened, across all the
// tables, even if the clock is set back.
pub type State {
  internal people: store.Table<Text, Person, store.InMemory, PersonIndexes> = store.Table(),
  internal standards: store.Table<Text, Standard> = store.Table(),
  internal certificates: store.Table<Text, Certificate, store.InMemory, CertificateIndexes> =
    store.Table(),
  internal checks: store.Table<Text, Check, store.InMemory, CheckIndexes> = store.Table(),
  // A flag's key is its certificate and its check.
  internal flags: store.Table<(Text, Text), Flag, store.InMemory, FlagIndexes> = store.Table(),
}

pub State is store.Tables

pub const database = saved_state.Database<State>.new()

// One change saves all of a failed check's flags, so the usual limit on its size would refuse the
// very failures that matter most.
pub const store_options: saved_state.Options = saved_state.Options {
  max_change_bytes: system.no_limit,
}

// The id and the role of whoever holds the token with this hash.
pub fn State.token_holder(self, hash: Str) -> (Text, Role)? {
  (id, person) = try @people.find(it => it.token_hash, hash)
  (id, person.role)
}

// The certificate whose id another row holds.
internal fn State.cited(self, id: Str) -> Certificate {
  @certificates.get(id) else panic("a row only cites a saved certificate, and none is removed")
}

// Whether `correction` corrects the original or, if it's none, nothing does.
internal spec fn State.is_corrected_by(self, original: Str, correction: Text?) -> Bool {
  match correction {
    some(id) => @certificates.row(id)?.corrects == original
    none => every id: Text { @certificates.row(id)?.corrects != original }
  }
}

internal fn State.correction_of(self, original: Str) -> Text? {
  claim @is_corrected_by(original, result)
  claim every id: Text {
    if @certificates.row(id)?.corrects == original { result == id }
  }

  (id, _) = try @certificates.find(it => it.corrects, original)
  id
}

// Whether this is a check that the standard passed, and that no other withdraws.
internal spec fn State.is_good_check(self, standard: Str, id: Str) -> Bool {
  @checks.row(id) is some(check)
    and check.standard == standard
    and check.outcome is :passed
    and every other: Text { @checks.row(other)?.withdraws != id }
}

// The standard's latest good check before this one.
internal fn State.good_check_before(self, standard: Str, check: Str) -> Text? {
  claim if result is some(id) { id < check and @is_good_check(standard, id) }
  claim every other: Text {
    if other < check and @is_good_check(standard, other) { result is some(id) and other <= id }
  }

  for row in @checks.all_with_key(it => it.standard, standard).before(check).reversed() {
    invariant every other: Text {
      if other < check and @is_good_check(standard, other) { _rest.rows_left().has(other) }
    }

    is_withdrawn = @checks.find(it => it.withdraws, row.key()) is not none
    if row.value().outcome is :passed and not is_withdrawn { return row.key() }
  }

  none
}

// It's "" if the table is empty.
fn last_id<Row: Copy + Owned, By: store.Indexes<Text, Row>>(
  rows: store.Table<Text, Row, store.InMemory, By>,
) -> Text {
  claim every id: Text {
    if rows.row(id) is not none { id <= result }
  }

  rows.all().reversed().limit(1).keys().first() else ""
}

// Whether each row that's new to the table sorts after this id.
fn adds_only_after<Row: Copy + Owned + Equal, By: store.Indexes<Text, Row>>(
  last: Str,
  rows: store.Table<Text, Row, store.InMemory, By>,
  old_rows: store.Table<Text, Row, store.InMemory, By>,
) -> Bool {
  rows.all_changes(old_rows, (id, old_row, _) => old_row is not none or id > last)
}

pub State is saved_state.Stored {
  // A token may be revoked while a request that used it is still running.
  fn check_caller(self, user: saved_state.AppUser, _now: Moment) {
    hash = user.key_hash else return
    if @token_holder(hash) is none { fail error.new(401, code: "token_revoked") }
  }

  // This runs after every change, whichever route made it. If a rule is broken, nothing is saved.
  fn rules(before: State, after: State, edit tx: Tx) {
    // A new table won't compile until it's listed here.
    State { people, standards, certificates, checks, flags } = after
    is_manager = tx.role == Role.manager.level
    is_technician = tx.role == Role.technician.level

    manager_admits = people.all_changes(before.people, (_, _, _) => is_manager)
    kept_manager_admits = tx.keeps_rule("only a manager decides who may sign in", manager_admits)
    proved require kept_manager_admits

    // A customer who became a technician would read everyone's certificates.
    people_stay = people.all_changes(before.people, (_, old_row, new_row) => {
      was = old_row else return true
      new_row is some(person) and person.name == was.name and person.role == was.role
    })

    kept_people_stay =
      tx.keeps_rule("a person is never removed, renamed or given another role", people_stay)
    proved require kept_people_stay

    standards_stay = standards.all_changes(before.standards, (_, old_row, new_row) => {
      if old_row is some(was) { new_row?.name == was.name } else { is_manager }
    })

    kept_standards_stay = tx.keeps_rule(
      "only a manager adds a standard, and it's never removed or renamed",
      standards_stay,
    )
    proved require kept_standards_stay

    // Flagging starts from a standard's last good check, so moving that would hide its work.
    standing_needs_check = standards.all_changes(before.standards, (id, old_row, new_row) => {
      standard = new_row else return true
      was = old_row else Standard { name: standard.name }
      (standard.last_good_check, standard.is_in_service) == (was.last_good_check, was.is_in_service)
        or not checks.all_changes(before.checks, (_, _, check) => check?.standard != id)
    })

    kept_standing_needs_check =
      tx.keeps_rule("only its own check passes or fails a standard", standing_needs_check)
    proved require kept_standing_needs_check

    check_sets_standing = checks.all_changes(before.checks, (id, _, row) => {
      check = row else return true
      standard = standards.get(check.standard) else return false
      was = before.standards.get(check.standard)?.last_good_check
      standard.is_in_service == (check.outcome is :passed)
        and match (check.outcome, check.withdraws) {
          (:passed, none) => standard.last_good_check == id
          (:passed, some(_)) => false
          (:failed, none) => standard.last_good_check == was
          (:failed, some(pass)) => pass == was
            and standard.last_good_check == before.good_check_before(check.standard, pass)
        }
    })

    kept_check_sets_standing =
      tx.keeps_rule("a standard stands as its new check says", check_sets_standing)
    proved require kept_check_sets_standing

    certificates_stay = certificates.all_old_rows(before.certificates, _ => false)
    kept_certificates_stay = tx.keeps_rule("an issued certificate never changes", certificates_stay)
    proved require kept_certificates_stay

    issuer_is_allowed = certificates.all_changes(before.certificates, (_, _, row) => {
      certificate = row else return true
      certificate.issued_by == tx.user_id
        and if certificate.references.is_empty() { is_manager } else { is_technician }
    })

    kept_issuer_is_allowed = tx.keeps_rule(
      "only a manager begins a chain, and only a technician adds to one",
      issuer_is_allowed,
    )
    proved require kept_issuer_is_allowed

    // Flagging tells which work came after a good check by comparing their ids.
    last = max(last_id(before.standards), max(last_id(before.certificates), last_id(before.checks)))
    ids_are_in_order = adds_only_after(last, standards, before.standards)
      and adds_only_after(last, certificates, before.certificates)
      and adds_only_after(last, checks, before.checks)

    tx.guard_rule(
      "a new standard, certificate or check sorts after all earlier ones",
      ids_are_in_order,
    )

    // Flagging relies on this, and it also means that no chain of certificates is a loop.
    cites_earlier = certificates.all_changes(before.certificates, (id, _, row) => {
      certificate = row else return true
      if certificate.corrects is some(original) and original >= id { return false }
      certificate.references.all(it => it.certificate < id and certificates.has(it.certificate))
    })

    tx.guard_rule("a certificate only cites or corrects earlier ones", cites_earlier)

    corrects_its_like = certificates.all_changes(before.certificates, (_, _, row) => {
      correction = row else return true
      original = before.certificates.get(correction.corrects else return true) else return false
      (original.outside is none) == (correction.outside is none)
        and match (original.subject, correction.subject) {
          (:standard(was), :standard(own)) => was.standard == own.standard
          (:instrument(was), :instrument(instrument)) => was.customer == instrument.customer
          else => false
        }
    })

    kept_corrects_its_like = tx.keeps_rule(
      "a correction is of the same kind as its original, and for the same standard or customer",
      corrects_its_like,
    )
    proved require kept_corrects_its_like

    renews_nothing = certificates.all_changes(before.certificates, (_, _, row) => {
      amendment = row else return true
      original = before.certificates.get(amendment.amends() else return true) else return false
      amendment.subject is :instrument(_) or amendment.valid_until <= original.valid_until
    })

    kept_renews_nothing = tx.keeps_rule("an amendment never renews a standard", renews_nothing)
    proved require kept_renews_nothing

    // Together, the next two keep each standard on its latest calibration, as it has been
    // corrected.
    current_is_newly_issued = standards.all_changes(before.standards, (id, old_row, new_row) => {
      standard = new_row else return true
      if standard.certificate == old_row?.certificate { return true }
      current = standard.certificate else return false
      not before.certificates.has(current)
        and certificates.get(current)?.subject == :standard(OwnStandard { standard: id })
    })

    kept_current_is_newly_issued = tx.keeps_rule(
      "a standard's certificate is only replaced by a new one of its own",
      current_is_newly_issued,
    )
    proved require kept_current_is_newly_issued

    latest_is_current = certificates.all_changes(before.certificates, (id, _, row) => {
      certificate = row else return true
      :standard(own) = certificate.subject else return true
      was = before.standards.get(own.standard)?.certificate
      is_latest = certificate.corrects is none
        or certificate.is_remeasurement()
        or certificate.corrects == was

      standards.get(own.standard) is some(standard)
        and standard.certificate == if is_latest { some(id) } else { was }
    })

    kept_latest_is_current = tx.keeps_rule(
      "a standard takes up a new calibration, or a correction of its current one",
      latest_is_current,
    )
    proved require kept_latest_is_current

    checks_stay = checks.all_old_rows(before.checks, _ => false)
    kept_checks_stay = tx.keeps_rule("a recorded check never changes", checks_stay)
    proved require kept_checks_stay

    manager_checks = checks.all_changes(before.checks, (_, _, _) => is_manager)
    kept_manager_checks = tx.keeps_rule("only a manager records a check", manager_checks)
    proved require kept_manager_checks

    flags_stay = flags.all_changes(before.flags, (_, old_row, new_row) => {
      flag = new_row else return false
      match old_row {
        none => is_manager and flag.review is none and flag.acknowledgement is none
        some(old_flag) => (is_manager and old_flag == Flag { ..flag, review: none })
          or old_flag == Flag { ..flag, acknowledgement: none }
      }
    })

    kept_flags_stay = tx.keeps_rule(
      "a flag only changes when a manager reviews it or it's acknowledged, each of them once",
      flags_stay,
    )
    proved require kept_flags_stay

    acknowledger_is_allowed = flags.all_changes(before.flags, (key, old_row, new_row) => {
      acknowledgement = new_row?.acknowledgement else return true
      if old_row?.acknowledgement == acknowledgement { return true }
      if old_row is none or statuses.status_of(before, key) is not :outstanding { return false }
      is_own = tx.role == Role.customer.level
        and before.certificates.get(key.0)?.subject is some(:instrument(instrument))
        and instrument.customer == tx.user_id

      acknowledgement.by == tx.user_id
        and if acknowledgement.note is none { is_own } else { is_manager }
    })

    kept_acknowledger_is_allowed = tx.keeps_rule(
      "only an outstanding flag is acknowledged, by its customer or by a manager with a note",
      acknowledger_is_allowed,
    )
    proved require kept_acknowledger_is_allowed

    failure_raises_flags = flags.all_changes(before.flags, ((_, check), old_row, new_row) => {
      (none, some(flag)) = (old_row, new_row) else return true
      not before.checks.has(check)
        and checks.read(check, it => it.outcome is :failed and it.standard == flag.standard) == true
    })

    kept_failure_raises_flags =
      tx.keeps_rule("a flag is only raised as its standard fails a check", failure_raises_flags)
    proved require kept_failure_raises_flags

    // The rest is proved of every route, and is never run. It can rest on the two guards on ids,
    // since a change that breaks one isn't saved.
    if not tx.skips_proof {
      proved require if promises.is_consistent(before) and ids_are_in_order and cites_earlier {
        promises.is_consistent(after)
      }

      proved require if promises.ignores_no_measurement(before) and ids_are_in_order {
        promises.ignores_no_measurement(after)
      }

      proved require promises.issues_soundly(before, after, time.date(tx.now))
      proved require if promises.is_consistent(before) { promises.flags_exactly(before, after) }
      proved require if promises.is_consistent(before) {
        promises.amendments_escape_no_flag(before, after)
      }

      proved require promises.replaces_like_with_like(before, after)
      proved require promises.reopens_no_recall(before, after)
    }
  }
}
