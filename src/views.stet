// How credentials, grants and new ids are shown. Any text that came from a person or a file is
// `Redacted`.
import format
import json { Json }
import time { Date }
import ./credential { Credential, Presence, Stamp, Status, Stay, Step }
import ./dismissal { Dismissal, Kind, Opened }
import ./exposure { Assessed, Grant }
import ./scanning/detect { Reason }
import ./secrets { Redacted, Secrets }

// The reply to a request that adds a project, a teammate or a grant.
pub data NewId is Json { id: Text }

pub data GrantView {
  id: Text,
  contractor: Redacted,
  folder: Redacted,
  from: Date,
  until: Date?,
  withdrawn: Bool,
}

pub fn grant_view(id: Str, grant: Grant, known: Secrets) -> GrantView {
  GrantView {
    id,
    contractor: known.redact(grant.contractor),
    folder: known.redact(grant.folder),
    from: grant.from,
    until: grant.until,
    withdrawn: grant.is_withdrawn,
  }
}

pub data Summary is Json {
  id: Int,
  status: Status,
  presence: Presence,
  revoked: Bool,
  found_by: Reason,
  hint: Redacted,
  excerpt: Redacted,
  contractor_count: Int,
  file_count: Int,
}

pub fn summary(entry: Assessed, known: Secrets) -> Summary {
  claim (result.status is :closed) == entry.credential.is_closed()
  claim result.status == entry.credential.status()

  Assessed { id, credential, contractor_count, file_count } = entry
  Summary {
    id,
    status: credential.status(),
    presence: credential.presence(),
    revoked: credential.checklist.revoke is not none,
    found_by: credential.reason,
    hint: known.hint(id - 1),
    excerpt: known.redact(credential.stays[0].sightings[0].excerpt),
    contractor_count,
    file_count,
  }
}

pub data CopyView { line: Int, excerpt: Redacted }
pub data StayView { path: Redacted, absent_before: Stamp?, gone_in: Stamp?, copies: List<CopyView> }

fn stay_view(stay: Stay, known: Secrets) -> StayView {
  StayView {
    path: known.redact(stay.path),
    absent_before: stay.absent_before,
    gone_in: stay.gone_in,
    copies: stay.sightings.map(seen => CopyView {
      line: seen.line,
      excerpt: known.redact(seen.excerpt),
    }),
  }
}

pub data StepView { step: Step, done: Bool, by: Redacted?, at: Moment? }
pub data Removal { path: Redacted, done: Bool }
pub data ChecklistView { steps: List<StepView>, remove_from: List<Removal> }

fn checklist_view(credential: Credential, known: Secrets) -> ChecklistView {
  steps = Step.all.map(step => {
    confirmed = credential.checklist.get(step)
    StepView {
      step,
      done: confirmed is not none,
      by: confirmed.map(it => known.redact(it.by)),
      at: confirmed?.at,
    }
  })

  // A file's last stay says whether the value is still in it.
  var is_removed = Map<Text, Bool>()
  for stay in credential.stays { is_removed[stay.path] = not stay.is_current() }
  ChecklistView {
    steps,
    remove_from: is_removed.map((path, done) => Removal { path: known.redact(path), done }),
  }
}

pub data DismissalView {
  kind: Kind,
  reason: Redacted,
  snapshot: Int,
  by: Redacted,
  at: Moment,
  lapsed_in: Int?,
}

fn dismissal_view(opened: Opened, known: Secrets) -> DismissalView {
  Dismissal { kind, snapshot, by, at, lapsed_in, .. } = opened.dismissal
  DismissalView {
    kind,
    reason: known.redact(opened.reason),
    snapshot,
    by: known.redact(by),
    at,
    lapsed_in,
  }
}

pub data Detail is Json {
  summary: format.Flat<Summary>,
  exposed_to: List<GrantView>,
  checklist: ChecklistView,
  history: List<StayView>,
  dismissal: DismissalView?,
}

pub fn detail(
  id: Int,
  credential: Credential,
  dismissal: Opened?,
  grants: [(Text, Grant)],
  baseline: Int,
  known: Secrets,
) -> Detail {
  entry = exposure.assess(id, credential, grants.map(((_, grant)) => grant), baseline)
  exposing = grants.filter(((_, grant)) => grant.exposes(credential, baseline))
  Detail {
    summary: format.Flat { value: summary(entry, known) },
    exposed_to: exposing.map(((grant_id, grant)) => grant_view(grant_id, grant, known)),
    checklist: checklist_view(credential, known),
    history: credential.stays.map(stay => stay_view(stay, known)),
    dismissal: dismissal.map(opened => dismissal_view(opened, known)),
  }
}
