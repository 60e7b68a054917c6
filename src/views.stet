// A certificate and its flags, as clients see them.
import json { Json }
import time { Date }
import ./expanded { coverage_factor, expand }
import ./lab/reading { Issued }
import ./lab/records { Acknowledgement, Contribution, Flag, Outside, Reference, Review, Subject }
import ./lab/uncertainty { Uncertainty }

pub data CertificateView {
  id: Text,
  subject: Subject,
  measurement: Text,
  unit: Text,
  uncertainty: Text,
  coverage_factor: Int,
  expanded_uncertainty: Text,
  contributions: List<ContributionView>,
  standards: List<ReferenceView>,
  outside: Outside?,
  valid_until: Date,
  issued_at: Moment,
  issued_by: Text,
  corrects: Text?,
  measured_again: Bool?,
  corrected_by: Text?,
  is_flagged: Bool,
  flags: List<FlagView>,
}

pub CertificateView is Json { writes_null = true }

pub data ContributionView { source: Text, uncertainty: Text }
pub data ReferenceView { standard: Text, name: Text, certificate: Text, uncertainty: Text }

pub data FlagView {
  check: Text,
  standard: Text,
  raised_at: Moment,
  review: Review?,
  acknowledgement: Acknowledgement?,
}

pub FlagView is Json { writes_null = true }

pub fn certificate(id: Str, issued: Issued) -> CertificateView {
  // What's become of the certificate reaches its reader unchanged.
  claim result.is_flagged == issued.is_flagged and result.corrected_by == issued.corrected_by
  claim result.flags.size == issued.flags.size and every at, shown in result.flags {
    FlagView { check, standard, raised_at, review, acknowledgement } = shown
    issued.flags[at] == (check, Flag { standard, raised_at, review, acknowledgement })
  }

  // Nothing but its own uncertainty, which never changes, decides its expanded one.
  claim result.coverage_factor == 2
    and result.expanded_uncertainty == expand(issued.certificate.uncertainty).text()

  stored = issued.certificate
  CertificateView {
    id,
    subject: stored.subject,
    measurement: stored.measurement,
    unit: stored.unit,
    uncertainty: figure(stored.uncertainty),
    coverage_factor,
    expanded_uncertainty: expand(stored.uncertainty).text(),
    contributions: stored.contributions.map(contribution),
    standards: stored.references.map(reference),
    outside: stored.outside,
    valid_until: stored.valid_until,
    issued_at: stored.issued_at,
    issued_by: stored.issued_by,
    corrects: stored.corrects,
    measured_again: stored.measured_again,
    corrected_by: issued.corrected_by,
    is_flagged: issued.is_flagged,
    flags: issued.flags.map(((check, it)) => flag(check, it)),
  }
}

fn contribution(stored: Contribution) -> ContributionView {
  ContributionView { source: stored.source, uncertainty: figure(stored.uncertainty) }
}

fn reference(stored: Reference) -> ReferenceView {
  Reference { standard, name, certificate: certificate_id, uncertainty } = stored
  ReferenceView { standard, name, certificate: certificate_id, uncertainty: figure(uncertainty) }
}

pub fn flag(check: Str, stored: Flag) -> FlagView {
  Flag { standard, raised_at, review, acknowledgement } = stored
  FlagView { check, standard, raised_at, review, acknowledgement }
}

// It's sent as text, since many JSON readers would round a number with this many digits.
fn figure(uncertainty: Uncertainty) -> Text { uncertainty.text().without_trailing_zeros() }

// The rest is only for repeating a reply that a release from before expanded uncertainties saved.

data OlderReply is Json { uncertainty: Uncertainty }

// Gives a certificate's JSON the two fields that such a release didn't write.
pub fn upgrade_older_reply(saved: Str) -> Text {
  var shown = json.Tree.read_json(saved) else panic("a certificate was shown as JSON")
  uncertainty = json.try_decode<OlderReply>(saved)?.uncertainty else panic("it had an uncertainty")
  _ = shown.put("coverage_factor", :number(json.Number.from_int(coverage_factor)))
  _ = shown.put("expanded_uncertainty", :text(expand(uncertainty).text()))
  shown.json()
}
