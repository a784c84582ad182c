// Who may do what in a project. Handlers look inside rows only through a Viewer, and don't test the
// caller themselves.
import error
import server/http
import server/private_rows { Private, Reader }
import server/saved_state { Tx }
import ./state { Role, State }

// A member of one project's team.
pub check Viewer { reader: Reader, member: Text, pub readonly role: Role }

// Someone else's project gets 404, as if it didn't exist.
fn admit(state: State, member: Str, project: Str) -> Viewer {
  claim succeeds == (state.role(project, member) is not none)
  claim if succeeds {
    result.reader.owner == project and state.role(project, member) == result.role
  }

  role = error.found(state.role(project, member))
  Viewer { reader: private_rows.read_as(project), member, role }
}

pub fn viewer_for(state: State, caller: http.SignedIn<Text>, project: Str) -> Viewer {
  claim if succeeds { state.role(result.reader.owner, caller.id) == result.role }

  admit(state, caller.id, project)
}

pub fn writer_for(state: State, tx: Tx, project: Str) -> Viewer {
  claim if succeeds { state.role(result.reader.owner, tx.user_id) == result.role }

  admit(state, tx.user_id, project)
}

pub fn Viewer.project(self) -> Str { @reader.owner }

pub fn Viewer.open<T: Copy + Owned>(self, stored: Private<T>) -> T {
  stored.read(@reader) else panic("a row under a project's key belongs to that project")
}

pub fn Viewer.require_client(self) {
  if @role is not :client {
    fail error.forbidden("Only the client can do that.", code: "client_only")
  }
}

// The client may remove any freelancer, and a freelancer may leave.
pub fn Viewer.permit_removal(self, member: Str) {
  if member != @member { @require_client() }
}
