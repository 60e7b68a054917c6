// The rules that every change has to follow, table by table. `State.rules` runs them all.
//
// A rule ends in two steps. `keeps_rule` refuses a change that breaks it as the server runs, and
// `proved require` has the prover show that no route makes one. They can't be one line, since a
// `proved require` never runs. Nor can they go in a helper: a function with no `proved require` of
// its own would have to prove the helper's for any change at all, and not just for the routes'.
import server/saved_state { Tx }
import server/store
import ./records { Flag, OwnStandard, Role, Standard }
import ./state { State }
import ./statuses

internal fn on_people(before: State, after: State, edit tx: Tx) {
  is_manager = tx.role == Role.manager.level
  manager_admits = after.people.all_changes(before.people, (_, _, _) => is_manager)
  kept_manager_admits = tx.keeps_rule("only a manager decides who may sign in", manager_admits)
  proved require kept_manager_admits

  // A customer who became a technician would read everyone's certificates.
  people_stay = after.people.all_changes(before.people, (_, old_row, new_row) => {
    was = old_row else return true
    new_row is some(person) and person.name == was.name and person.role == was.role
  })

  kept_people_stay =
    tx.keeps_rule("a person is never removed, renamed or given another role", people_stay)
  proved require kept_people_stay
}

internal fn on_standards(before: State, after: State, edit tx: Tx) {
  State { standards, certificates, checks, .. } = after
  is_manager = tx.role == Role.manager.level

  standards_stay = standards.all_changes(before.standards, (_, old_row, new_row) => {
    if old_row is some(was) { new_row?.name == was.name } else { is_manager }
  })

  kept_standards_stay = tx.keeps_rule(
    "only a manager adds a standard, and it's never removed or renamed",
    standards_stay,
  )
  proved require kept_standards_stay

  // Flagging starts from a standard's last good check, so moving that would hide its work.
  standing_needs_check = standards.all_changes(before.standards, (id, old_row, new_row) => {
    standard = new_row else return true
    was = old_row else Standard { name: standard.name }
    (standard.last_good_check, standard.is_in_service) == (was.last_good_check, was.is_in_service)
      or not checks.all_changes(before.checks, (_, _, check) => check?.standard != id)
  })

  kept_standing_needs_check =
    tx.keeps_rule("only its own check passes or fails a standard", standing_needs_check)
  proved require kept_standing_needs_check

  check_sets_standing = checks.all_changes(before.checks, (id, _, row) => {
    check = row else return true
    standard = standards.get(check.standard) else return false
    was = before.standards.get(check.standard)?.last_good_check
    standard.is_in_service == (check.outcome is :passed)
      and match (check.outcome, check.withdraws) {
        (:passed, none) => standard.last_good_check == id
        (:passed, some(_)) => false
        (:failed, none) => standard.last_good_check == was
        (:failed, some(pass)) =>
          pass == was and standard.last_good_check == before.good_check_before(check.standard, pass)
      }
  })

  kept_check_sets_standing =
    tx.keeps_rule("a standard stands as its new check says", check_sets_standing)
  proved require kept_check_sets_standing

  // Together, the next two keep each standard on its latest calibration, as it has been corrected.
  current_is_newly_issued = standards.all_changes(before.standards, (id, old_row, new_row) => {
    standard = new_row else return true
    if standard.certificate == old_row?.certificate { return true }
    current = standard.certificate else return false
    not before.certificates.has(current)
      and certificates.get(current)?.subject == :standard(OwnStandard { standard: id })
  })

  kept_current_is_newly_issued = tx.keeps_rule(
    "a standard's certificate is only replaced by a new one of its own",
    current_is_newly_issued,
  )
  proved require kept_current_is_newly_issued

  latest_is_current = certificates.all_changes(before.certificates, (id, _, row) => {
    certificate = row else return true
    :standard(own) = certificate.subject else return true
    was = before.standards.get(own.standard)?.certificate
    is_latest =
      certificate.corrects is none or certificate.is_remeasurement() or certificate.corrects == was

    standards.get(own.standard) is some(standard)
      and standard.certificate == if is_latest { some(id) } else { was }
  })

  kept_latest_is_current = tx.keeps_rule(
    "a standard takes up a new calibration, or a correction of its current one",
    latest_is_current,
  )
  proved require kept_latest_is_current
}

internal fn on_certificates(before: State, after: State, edit tx: Tx) {
  certificates = after.certificates
  is_manager = tx.role == Role.manager.level
  is_technician = tx.role == Role.technician.level

  certificates_stay = certificates.all_old_rows(before.certificates, _ => false)
  kept_certificates_stay = tx.keeps_rule("an issued certificate never changes", certificates_stay)
  proved require kept_certificates_stay

  issuer_is_allowed = certificates.all_changes(before.certificates, (_, _, row) => {
    certificate = row else return true
    certificate.issued_by == tx.user_id
      and if certificate.references.is_empty() { is_manager } else { is_technician }
  })

  kept_issuer_is_allowed = tx.keeps_rule(
    "only a manager begins a chain, and only a technician adds to one",
    issuer_is_allowed,
  )
  proved require kept_issuer_is_allowed

  corrects_its_like = certificates.all_changes(before.certificates, (_, _, row) => {
    correction = row else return true
    original = before.certificates.get(correction.corrects else return true) else return false
    (original.outside is none) == (correction.outside is none)
      and match (original.subject, correction.subject) {
        (:standard(was), :standard(own)) => was.standard == own.standard
        (:instrument(was), :instrument(instrument)) => was.customer == instrument.customer
        else => false
      }
  })

  kept_corrects_its_like = tx.keeps_rule(
    "a correction is of the same kind as its original, and for the same standard or customer",
    corrects_its_like,
  )
  proved require kept_corrects_its_like

  renews_nothing = certificates.all_changes(before.certificates, (_, _, row) => {
    amendment = row else return true
    original = before.certificates.get(amendment.amends() else return true) else return false
    amendment.subject is :instrument(_) or amendment.valid_until <= original.valid_until
  })

  kept_renews_nothing = tx.keeps_rule("an amendment never renews a standard", renews_nothing)
  proved require kept_renews_nothing
}

internal fn on_checks(before: State, after: State, edit tx: Tx) {
  checks_stay = after.checks.all_old_rows(before.checks, _ => false)
  kept_checks_stay = tx.keeps_rule("a recorded check never changes", checks_stay)
  proved require kept_checks_stay

  is_manager = tx.role == Role.manager.level
  manager_checks = after.checks.all_changes(before.checks, (_, _, _) => is_manager)
  kept_manager_checks = tx.keeps_rule("only a manager records a check", manager_checks)
  proved require kept_manager_checks
}

internal fn on_flags(before: State, after: State, edit tx: Tx) {
  State { checks, flags, .. } = after
  is_manager = tx.role == Role.manager.level

  flags_stay = flags.all_changes(before.flags, (_, old_row, new_row) => {
    flag = new_row else return false
    match old_row {
      none => is_manager and flag.review is none and flag.acknowledgement is none
      some(old_flag) => (is_manager and old_flag == Flag { ..flag, review: none })
        or old_flag == Flag { ..flag, acknowledgement: none }
    }
  })

  kept_flags_stay = tx.keeps_rule(
    "a flag only changes when a manager reviews it or it's acknowledged, each of them once",
    flags_stay,
  )
  proved require kept_flags_stay

  acknowledger_is_allowed = flags.all_changes(before.flags, (key, old_row, new_row) => {
    acknowledgement = new_row?.acknowledgement else return true
    if old_row?.acknowledgement == acknowledgement { return true }
    if old_row is none or statuses.status_of(before, key) is not :outstanding { return false }
    is_own = tx.role == Role.customer.level
      and before.certificates.get(key.0)?.subject is some(:instrument(instrument))
      and instrument.customer == tx.user_id

    acknowledgement.by == tx.user_id
      and if acknowledgement.note is none { is_own } else { is_manager }
  })

  kept_acknowledger_is_allowed = tx.keeps_rule(
    "only an outstanding flag is acknowledged, by its customer or by a manager with a note",
    acknowledger_is_allowed,
  )
  proved require kept_acknowledger_is_allowed

  failure_raises_flags = flags.all_changes(before.flags, ((_, check), old_row, new_row) => {
    (none, some(flag)) = (old_row, new_row) else return true
    not before.checks.has(check)
      and checks.read(check, it => it.outcome is :failed and it.standard == flag.standard) == true
  })

  kept_failure_raises_flags =
    tx.keeps_rule("a flag is only raised as its standard fails a check", failure_raises_flags)
  proved require kept_failure_raises_flags
}

// The two rules on ids are only checked as the server runs, since a proof doesn't know how
// `tx.new_id()` sorts.

// Flagging tells which work came after a good check by comparing their ids.
internal fn are_ids_in_order(before: State, after: State) -> Bool {
  last = max(last_id(before.standards), max(last_id(before.certificates), last_id(before.checks)))
  adds_only_after(last, after.standards, before.standards)
    and adds_only_after(last, after.certificates, before.certificates)
    and adds_only_after(last, after.checks, before.checks)
}

// Flagging relies on this, and it also means that no chain of certificates is a loop.
internal fn cites_only_earlier(before: State, after: State) -> Bool {
  certificates = after.certificates
  certificates.all_changes(before.certificates, (id, _, row) => {
    certificate = row else return true
    if certificate.corrects is some(original) and original >= id { return false }
    certificate.references.all(it => it.certificate < id and certificates.has(it.certificate))
  })
}

// It's "" if the table is empty.
fn last_id<Row: Copy + Owned, By: store.Indexes<Text, Row>>(
  rows: store.Table<Text, Row, store.InMemory, By>,
) -> Text {
  claim every id: Text {
    if rows.row(id) is not none { id <= result }
  }

  rows.all().reversed().limit(1).keys().first() else ""
}

// Whether each row that's new to the table sorts after this id.
fn adds_only_after<Row: Copy + Owned + Equal, By: store.Indexes<Text, Row>>(
  last: Str,
  rows: store.Table<Text, Row, store.InMemory, By>,
  old_rows: store.Table<Text, Row, store.InMemory, By>,
) -> Bool {
  rows.all_changes(old_rows, (id, old_row, _) => old_row is not none or id > last)
}
