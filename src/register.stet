// The routes for a project's credentials.
import error
import json { Json }
import server/http { Request, Response, SignedIn }
import server/private_rows { Private }
import server/verbs { Verbs }
import ./access
import ./credential { Confirmation, Credential, Presence, Status, Step }
import ./dismissal { Dismissal, Kind }
import ./exposure
import ./grants
import ./repeats
import ./snapshots
import ./state { database }
import ./vault
import ./views { Detail, Summary }

pub fn add_routes(edit router: http.Router<Text>) {
  router.read("GET /projects/:project/credentials", list)
  router.read("GET /projects/:project/credentials/:id", show)
  router.write("PUT /projects/:project/credentials/:id/checklist/:step", mark_step)
  router.write("DELETE /projects/:project/credentials/:id/dismissal", remove_dismissal)

  // A stored hash of the request could give away a secret in its reason.
  router.with(http.Options { sensitive: true }, group => {
    group.write("PUT /projects/:project/credentials/:id/dismissal", dismiss)
  })
}

type PageSize = Int where 1 <= it <= 200

data Wanted is http.Query {
  status: Status?,
  presence: Presence?,
  offset: Size = 0,
  limit: PageSize = 50,
}

fn Wanted.matches(self, credential: Credential) -> Bool {
  (@status is none or @status == credential.status())
    and (@presence is none or @presence == credential.presence())
}

data CredentialList is Json { credentials: List<Summary>, total: Int }

fn list(caller: SignedIn<Text>, request: Request, project: Str, wanted: Wanted) -> CredentialList {
  state = database.state()
  viewer = access.viewer_for(state, caller, project)
  known = vault.open(state, viewer)
  baseline = snapshots.baseline_of(state, viewer)
  request.compute(() => {
    recorded = grants.of_project(state, viewer).map(((_, grant)) => grant)
    var matching = List<exposure.Assessed>()
    for row in state.credentials.all().under(project) {
      credential = viewer.open(row.value())
      if wanted.matches(credential) {
        matching.push(exposure.assess(row.key().1, credential, recorded, baseline))
      }
    }

    exposure.rank(edit matching)
    page = matching[min(wanted.offset, matching.size)..].first_items(wanted.limit)
    CredentialList {
      credentials: page.map(entry => views.summary(entry, known)),
      total: matching.size,
    }
  })
}

fn show(caller: SignedIn<Text>, request: Request, project: Str, id: Int) -> Detail {
  state = database.state()
  viewer = access.viewer_for(state, caller, project)
  credential = viewer.open(error.found(state.credentials.get((project, id))))
  known = vault.open(state, viewer)
  baseline = snapshots.baseline_of(state, viewer)
  opened = credential.dismissal.map(dismissal => vault.open_reason(project, dismissal))
  request.compute(
    () => views.detail(id, credential, opened, grants.of_project(state, viewer), baseline, known)
  )
}

data Mark is Json { done: Bool }

fn mark_step(
  caller: SignedIn<Text>,
  request: Request,
  project: Str,
  id: Int,
  step: Step,
  mark: Mark,
) -> Response {
  repeats.write_standing(request, caller, (state, tx) => {
    viewer = access.writer_for(state, tx, project)
    var credential = viewer.open(error.found(state.credentials.get((project, id))))
    member = error.found(tx.members.get(tx.user_id))
    confirmation = credential.checklist.get(step) else Confirmation { by: member.name, at: tx.now }
    credential.mark(step, if mark.done { confirmation } else { none })
    state.credentials.put((project, id), Private(project, credential))
    credential
  })
}

type ReasonText = Text
  where it.size <= 200 and not it.is_blank(), "must be a text of up to 200 bytes, and not blank"

data NewDismissal is Json { kind: Kind, reason: ReasonText, snapshot: Int }

fn dismiss(
  caller: SignedIn<Text>,
  request: Request,
  project: Str,
  id: Int,
  new: NewDismissal,
) -> Response {
  sealed_reason = vault.seal_reason(project, new.reason)
  repeats.write_standing(request, caller, (state, tx) => {
    viewer = access.writer_for(state, tx, project)
    var credential = viewer.open(error.found(state.credentials.get((project, id))))
    if credential.is_closed() { fail error.conflict("It's closed already.", code: "closed") }
    if new.snapshot != state.snapshots.count_under(project) {
      fail error.conflict("That isn't the latest snapshot.", code: "not_latest")
    }

    if not credential.may_be_dismissed_as(new.kind) {
      fail error.conflict("A coincidence has to be confirmed revoked first.", code: "not_revoked")
    }

    member = error.found(tx.members.get(tx.user_id))
    credential.dismissal = Dismissal {
      kind: new.kind,
      sealed_reason,
      snapshot: new.snapshot,
      by: member.name,
      at: tx.now,
    }

    state.credentials.put((project, id), Private(project, credential))
    credential
  })
}

fn remove_dismissal(caller: SignedIn<Text>, request: Request, project: Str, id: Int) -> Response {
  database.write(request, caller, (state, tx) => {
    viewer = access.writer_for(state, tx, project)
    credential = viewer.open(error.found(state.credentials.get((project, id))))
    state.credentials.put((project, id), Private(project, Credential {
      ..credential,
      dismissal: none,
    }))

    http.empty(204)
  })
}
