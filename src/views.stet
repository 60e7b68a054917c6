// A certificate as clients see it.
import json { Json }
import time { Date }
import ./lab/records { Certificate, Contribution, Outside, Subject }
import ./lab/uncertainty { Uncertainty }

pub data CertificateView {
  id: Text,
  subject: SubjectView,
  measurement: Text,
  unit: Text,
  uncertainty: Text,
  contributions: List<ContributionView>,
  outside: Outside?,
  valid_until: Date,
  issued_at: Moment,
  issued_by: Text,
}

pub CertificateView is Json { writes_null = true }

pub type SubjectView = standard(StandardId)
pub SubjectView is Json { tag = :member("kind") }
pub data StandardId { standard: Text }

pub data ContributionView { source: Text, uncertainty: Text }

pub fn certificate(id: Str, stored: Certificate) -> CertificateView {
  CertificateView {
    id,
    subject: subject(stored.subject),
    measurement: stored.measurement,
    unit: stored.unit,
    uncertainty: figure(stored.uncertainty),
    contributions: stored.contributions.map(contribution),
    outside: stored.outside,
    valid_until: stored.valid_until,
    issued_at: stored.issued_at,
    issued_by: stored.issued_by,
  }
}

fn subject(stored: Subject) -> SubjectView {
  match stored {
    :standard(standard) => :standard(StandardId { standard })
  }
}

fn contribution(stored: Contribution) -> ContributionView {
  ContributionView { source: stored.source, uncertainty: figure(stored.uncertainty) }
}

// It's sent as text, since many JSON readers would round a number with this many digits.
fn figure(uncertainty: Uncertainty) -> Text { uncertainty.text().without_trailing_zeros() }
