// The routes for the client's record of which contractors could read which folders, and when.
import error
import json { Json }
import time { Date }
import unicode
import server/http { Created, Reply, Request, Response, SignedIn }
import server/private_rows { Private }
import server/verbs { Verbs }
import ./access { Viewer }
import ./exposure { Grant }
import ./paths { Folder }
import ./state { database, State }
import ./vault
import ./views { GrantView, NewId }

pub fn add_routes(edit router: http.Router<Text>) {
  router.write("POST /projects/:project/grants", record)
  router.read("GET /projects/:project/grants", list)
  router.write("DELETE /projects/:project/grants/:id", withdraw)
}

// The project's grants with their ids, oldest first.
pub fn of_project(state: State, viewer: Viewer) -> List<(Text, Grant)> {
  state.grants.all().under(viewer.project()).map(row => (row.key().1, viewer.open(row.value())))
}

type Contractor = Text
  where it.size <= 200 and not it.is_blank(), "must be a name of up to 200 bytes"

data NewGrant is Json { contractor: Contractor, folder: Folder, from: Date, until: Date? }

fn record(caller: SignedIn<Text>, request: Request, project: Str, new: NewGrant) -> Response {
  database.write(request, caller, (state, tx) => {
    viewer = access.writer_for(state, tx, project)
    viewer.require_client()
    if new.until is some(until) and until < new.from {
      fail error.bad_request("until can't be before from.")
    }

    id = tx.new_id()
    grant = Grant {
      contractor: usual_spelling(new.contractor, of_project(state, viewer)),
      folder: new.folder,
      from: new.from,
      until: new.until,
      snapshots_before: state.snapshots.count_under(project),
    }

    state.grants.insert((project, id), Private(project, grant))
    Created(NewId { id }).respond()
  })
}

// "bob" is saved as an earlier "Bob", so that one contractor isn't counted as two.
fn usual_spelling(name: Str, earlier: [(Text, Grant)]) -> Text {
  key = contractor_key(name)
  for (_, grant) in earlier {
    if contractor_key(grant.contractor) == key { return grant.contractor }
  }

  name
}

// `name_key` ignores only the spaces at a name's ends.
fn contractor_key(name: Str) -> Text {
  var key = ""
  for c in unicode.name_key(name).chars {
    if not c.is_space() { key.push_char(c) } else if not key.ends_with(" ") { key.push(' ') }
  }

  key
}

data GrantList is Json { grants: List<GrantView> }

fn list(caller: SignedIn<Text>, request: Request, project: Str) -> GrantList {
  state = database.state()
  viewer = access.viewer_for(state, caller, project)
  known = vault.open(state, viewer)
  request.compute(() => GrantList {
    grants: of_project(state, viewer).map(((id, grant)) => views.grant_view(id, grant, known)),
  })
}

// This is for a grant that was recorded by mistake. It stops counting, but stays in the list.
fn withdraw(caller: SignedIn<Text>, request: Request, project: Str, id: Str) -> Response {
  database.write(request, caller, (state, tx) => {
    viewer = access.writer_for(state, tx, project)
    viewer.require_client()
    grant = viewer.open(error.found(state.grants.get((project, id))))
    state.grants.put((project, id), Private(project, Grant { ..grant, is_withdrawn: true }))
    http.empty(204)
  })
}
