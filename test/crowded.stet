// Strangers add a freelancer to the costliest projects that the limits allow, and she can still
// read them. Only the built server limits a request's CPU time.
import exec
import json { Json }
import web
import ./built { File, Made, Received, Snapshot, sign_up, start }

data Named is Json { name: Text }
data ProjectList is Json { projects: List<Made> }

// 5,000 values of nearly 1 MiB in all, which differ only at their ends.
fn costliest_snapshot() -> Snapshot {
  lines = List.filled_by(5_000, i => "PW=aaaa{"b".repeat(191)}{i.zero_pad(4)}")
  Snapshot { files: [File { path: ".env", content: lines.join("\n") }] }
}

// Its name has the values' beginning at every place.
fn add_project(client: web.Client) -> Text {
  id = client.post_json<Made>("/projects", json.encode(Named { name: "a".repeat(200) })).id
  _ = client.post_json<Made>("/projects/{id}/team", `{"name":"fay"}`)
  _ = client.post_json<Received>("/projects/{id}/snapshots", json.encode(costliest_snapshot()))
  id
}

fn main() {
  server = start()
  (fay, mal) = (sign_up("fay"), sign_up("mal"))
  for _ in 0..10 { _ = add_project(mal) }
  if fay.get_json<ProjectList>("/projects").projects.size != 10 { panic("the list is wrong") }
  _ = exec.stop(server, :kill, 0s)
}
