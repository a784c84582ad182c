// The routes for projects.
import json { Json }
import server/http { Created, Reply, Request, Response, SignedIn }
import server/private_rows { Private }
import server/verbs { Verbs }
import ./state { database, Project }

pub fn add_routes(edit router: http.Router<Text>) { router.write("POST /projects", create) }

type ProjectName = Text where 1 <= it.size <= 200
data NewProject is Json { name: ProjectName }
data ProjectId is Json { id: Text }

fn create(caller: SignedIn<Text>, request: Request, new: NewProject) -> Response {
  database.write(request, caller, (state, tx) => {
    id = tx.new_id()
    state.projects.insert(id, Private(id, Project { name: new.name }))
    state.seats.insert((id, tx.user_id), :client)
    Created(ProjectId { id }).respond()
  })
}
