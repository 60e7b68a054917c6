// The stored data, which every change has to leave as rules.stet and promises.stet say. The tables
// are internal to this folder, so a route only reaches them through functions that ask who is
// calling.
import error
import system
import time
import server/saved_state { Tx }
import server/store
import ./promises
import ./records { Certificate, Check, Flag, FlagKey, Person, Role, Standard }
import ./rules

pub data PersonIndexes { token_hash: store.Index<Text> }

pub PersonIndexes is store.Indexes<Text, Person> {
  fn add_keys(edit self, _id: Text, person: Person) {
    if person.token_hash is some(hash) { @token_hash.add_unique(hash) }
  }
}

pub data CertificateIndexes { subject: store.Index<Text>, corrects: store.Index<Text> }

pub CertificateIndexes is store.Indexes<Text, Certificate> {
  fn add_keys(edit self, _id: Text, certificate: Certificate) {
    @subject.add(certificate.subject.id())
    if certificate.corrects is some(original) { @corrects.add_unique(original) }
  }
}

pub data CheckIndexes { standard: store.Index<Text>, withdraws: store.Index<Text> }

pub CheckIndexes is store.Indexes<Text, Check> {
  fn add_keys(edit self, _id: Text, check: Check) {
    @standard.add(check.standard)
    if check.withdraws is some(pass) { @withdraws.add_unique(pass) }
  }
}

// `open` has the flags that await review, by certificate.
pub data FlagIndexes { open: store.Index<Text>, check: store.Index<Text> }

pub FlagIndexes is store.Indexes<FlagKey, Flag> {
  fn add_keys(edit self, key: FlagKey, flag: Flag) {
    if flag.review is none { @open.add(key.0) }
    @check.add(key.1)
  }
}

// Every id comes from `tx.new_id()`, so ids are in the order that things happened, across all the
// tables, even if the clock is set back.
pub type State {
  internal people: store.Table<Text, Person, store.InMemory, PersonIndexes> = store.Table(),
  internal standards: store.Table<Text, Standard> = store.Table(),
  internal certificates: store.Table<Text, Certificate, store.InMemory, CertificateIndexes> =
    store.Table(),
  internal checks: store.Table<Text, Check, store.InMemory, CheckIndexes> = store.Table(),
  internal flags: store.Table<FlagKey, Flag, store.InMemory, FlagIndexes> = store.Table(),
}

pub State is store.Tables

pub const database = saved_state.Database<State>.new()

// One change saves all of a failed check's flags, so the usual limit on its size would refuse the
// very failures that matter most.
pub const store_options: saved_state.Options = saved_state.Options {
  max_change_bytes: system.no_limit,
}

// The id and the role of whoever holds the token with this hash.
pub fn State.token_holder(self, hash: Str) -> (Text, Role)? {
  (id, person) = try @people.find(it => it.token_hash, hash)
  (id, person.role)
}

// The certificate whose id another row holds.
internal fn State.cited(self, id: Str) -> Certificate {
  @certificates.get(id) else panic("a row only cites a saved certificate, and none is removed")
}

// Whether `correction` corrects the original or, if it's none, nothing does.
internal spec fn State.is_corrected_by(self, original: Str, correction: Text?) -> Bool {
  match correction {
    some(id) => @certificates.row(id)?.corrects == original
    none => every id: Text { @certificates.row(id)?.corrects != original }
  }
}

internal fn State.correction_of(self, original: Str) -> Text? {
  claim @is_corrected_by(original, result)
  claim every id: Text {
    if @certificates.row(id)?.corrects == original { result == id }
  }

  (id, _) = try @certificates.find(it => it.corrects, original)
  id
}

// Whether this is a check that the standard passed, and that no other withdraws.
internal spec fn State.is_good_check(self, standard: Str, id: Str) -> Bool {
  @checks.row(id) is some(check)
    and check.standard == standard
    and check.outcome is :passed
    and every other: Text { @checks.row(other)?.withdraws != id }
}

// The standard's latest good check before this one.
internal fn State.good_check_before(self, standard: Str, check: Str) -> Text? {
  claim if result is some(id) { id < check and @is_good_check(standard, id) }
  claim every other: Text {
    if other < check and @is_good_check(standard, other) { result is some(id) and other <= id }
  }

  for row in @checks.all_with_key(it => it.standard, standard).before(check).reversed() {
    invariant every other: Text {
      if other < check and @is_good_check(standard, other) { _rest.rows_left().has(other) }
    }

    is_withdrawn = @checks.find(it => it.withdraws, row.key()) is not none
    if row.value().outcome is :passed and not is_withdrawn { return row.key() }
  }

  none
}

pub State is saved_state.Stored {
  // A token may be revoked while a request that used it is still running.
  fn check_caller(self, user: saved_state.AppUser, _now: Moment) {
    hash = user.key_hash else return
    if @token_holder(hash) is none { fail error.new(401, code: "token_revoked") }
  }

  // This runs after every change, whichever route made it. If a rule is broken, nothing is saved.
  fn rules(before: State, after: State, edit tx: Tx) {
    // A new table won't compile until it's listed here. Give it a function in rules.stet.
    State { people: _, standards: _, certificates: _, checks: _, flags: _ } = after
    rules.on_people(before, after, edit tx)
    rules.on_standards(before, after, edit tx)
    rules.on_certificates(before, after, edit tx)
    rules.on_checks(before, after, edit tx)
    rules.on_flags(before, after, edit tx)

    ids_are_in_order = rules.are_ids_in_order(before, after)
    tx.guard_rule(
      "a new standard, certificate or check sorts after all earlier ones",
      ids_are_in_order,
    )

    cites_earlier = rules.cites_only_earlier(before, after)
    tx.guard_rule("a certificate only cites or corrects earlier ones", cites_earlier)

    // The rest is proved of every route, and is never run. It can rest on the two guards on ids,
    // since a change that breaks one isn't saved.
    if not tx.skips_proof {
      proved require if promises.is_consistent(before) and ids_are_in_order and cites_earlier {
        promises.is_consistent(after)
      }

      // An earlier release may have left data that breaks this. If it were part of `is_consistent`,
      // such a lab would also lose the promises that rest on that.
      proved require if promises.ignores_no_measurement(before) and ids_are_in_order {
        promises.ignores_no_measurement(after)
      }

      proved require promises.issues_soundly(before, after, time.date(tx.now))
      proved require if promises.is_consistent(before) { promises.flags_exactly(before, after) }
      proved require if promises.is_consistent(before) {
        promises.amendments_escape_no_flag(before, after)
      }

      proved require promises.replaces_like_with_like(before, after)
      proved require promises.reopens_no_recall(before, after)
    }
  }
}
