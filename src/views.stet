// How a credential is shown. Any text that came from a person or a file is `Redacted`.
import format
import json { Json }
import ./credential { Credential, Presence, Stamp, Stay }
import ./scanning/detect { Reason }
import ./secrets { Redacted, Secrets }

pub type Status = open | closed

pub fn status_of(credential: Credential) -> Status {
  claim (result is :closed) == credential.is_closed()

  if credential.is_closed() { :closed } else { :open }
}

pub data Summary is Json {
  id: Int,
  status: Status,
  presence: Presence,
  revoked: Bool,
  found_by: Reason,
  hint: Redacted,
  excerpt: Redacted,
  file_count: Int,
}

pub fn summary(id: Int, credential: Credential, known: Secrets) -> Summary {
  claim (result.status is :closed) == credential.is_closed()

  Summary {
    id,
    status: status_of(credential),
    presence: credential.presence(),
    revoked: credential.checklist.revoke is not none,
    found_by: credential.reason,
    hint: known.hint(id - 1),
    excerpt: known.redact(credential.stays[0].sightings[0].excerpt),
    file_count: credential.file_count(),
  }
}

pub data CopyView { line: Int, excerpt: Redacted }
pub data StayView { path: Redacted, absent_before: Stamp?, gone_in: Stamp?, copies: List<CopyView> }

fn stay_view(stay: Stay, known: Secrets) -> StayView {
  StayView {
    path: known.redact(stay.path),
    absent_before: stay.absent_before,
    gone_in: stay.gone_in,
    copies: stay.sightings.map(seen => CopyView {
      line: seen.line,
      excerpt: known.redact(seen.excerpt),
    }),
  }
}

pub data Detail is Json { summary: format.Flat<Summary>, history: List<StayView> }

pub fn detail(id: Int, credential: Credential, known: Secrets) -> Detail {
  Detail {
    summary: format.Flat { value: summary(id, credential, known) },
    history: credential.stays.map(stay => stay_view(stay, known)),
  }
}
