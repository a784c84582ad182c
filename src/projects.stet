// The routes for projects and their teams.
import error
import json { Json }
import server/http { Created, Reply, Request, Response, SignedIn }
import server/private_rows { Private }
import server/verbs { Verbs }
import ./access
import ./secrets { Redacted }
import ./state { database, Project, Role }
import ./vault
import ./views { NewId }

pub fn add_routes(edit router: http.Router<Text>) {
  router.write("POST /projects", create)
  router.read("GET /projects", list)
  router.read("GET /projects/:project", show)
  router.write("DELETE /projects/:project", delete)
  router.write("POST /projects/:project/team", add_freelancer)
  router.write("DELETE /projects/:project/team/:member", remove_freelancer)
}

type Name = Text where 1 <= it.size <= 200
data Named is Json { name: Name }

fn create(caller: SignedIn<Text>, request: Request, new: Named) -> Response {
  database.write(request, caller, (state, tx) => {
    id = tx.new_id()
    state.projects.insert(id, Private(id, Project { name: new.name }))
    state.seats.insert((id, tx.user_id), :client)
    Created(NewId { id }).respond()
  })
}

const page_size = 20

data Cursor is http.Query { from: Text = "" }
data ProjectSummary { id: Text, name: Redacted, role: Role }
data ProjectList is Json { projects: List<ProjectSummary>, next: Text? }

fn list(caller: SignedIn<Text>, request: Request, cursor: Cursor) -> ProjectList {
  state = database.state()
  seats = state.seats.all_with_key(it => it.member, caller.id)
  page = seats.page(cursor.from, page_size, ((id, _), _) => some(copy id))
  projects = page.items.map(id => {
    viewer = access.viewer_for(state, caller, id)
    Project { name, .. } = viewer.open(error.found(state.projects.get(id)))
    known = vault.open(state, viewer)
    ProjectSummary { id, name: request.compute(() => known.redact(name)), role: viewer.role }
  })

  ProjectList { projects, next: page.next }
}

data Teammate { id: Text, name: Redacted, role: Role }
data ProjectView is Json { id: Text, name: Redacted, team: List<Teammate> }

fn show(caller: SignedIn<Text>, request: Request, project: Str) -> ProjectView {
  state = database.state()
  viewer = access.viewer_for(state, caller, project)
  known = vault.open(state, viewer)
  members = database.members()
  seats = state.seats.all().under(project).to_list()
  team = seats.filter_map((((_, id), role)) => {
    member = try members.get(id)  // A deleted account's seat is removed a moment later.
    Teammate { id, name: request.compute(() => known.redact(member.name)), role }
  })

  Project { name, .. } = viewer.open(error.found(state.projects.get(project)))
  ProjectView { id: project, name: request.compute(() => known.redact(name)), team }
}

fn delete(caller: SignedIn<Text>, request: Request, project: Str) -> Response {
  database.write(request, caller, (state, tx) => {
    access.writer_for(state, tx, project).require_client()
    state.remove_project(project)
    http.empty(204)
  })
}

fn add_freelancer(caller: SignedIn<Text>, request: Request, project: Str, who: Named) -> Response {
  database.write(request, caller, (state, tx) => {
    access.writer_for(state, tx, project).require_client()
    member = tx.members.by_name(who.name)
      else fail error.new(422, "Nobody has that name.", code: "no_such_member")
    if state.seats.has((project, member.id)) {
      fail error.conflict("They're on the team already.", code: "on_team")
    }

    state.seats.insert((project, member.id), :freelancer)
    Created(NewId { id: member.id }).respond()
  })
}

fn remove_freelancer(
  caller: SignedIn<Text>,
  request: Request,
  project: Str,
  member: Str,
) -> Response {
  database.write(request, caller, (state, tx) => {
    access.writer_for(state, tx, project).permit_removal(member)
    if error.found(state.role(project, member)) is :client {
      fail error.conflict("The client can't leave their project.", code: "client_stays")
    }

    state.seats.remove((project, member))
    tx.withhold_stored_responses(member)  // A repeated request isn't checked against the team.
    http.empty(204)
  })
}
