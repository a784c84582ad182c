// Strangers add a freelancer to the costliest projects that the limits allow, and she can still
// read them. Only the built server limits a request's CPU time.
import exec
import json { Json }
import web
import ./built { File, Grant, Made, Received, Snapshot, dismiss, sign_up, start }

data Named is Json { name: Text }
data ProjectList is Json { projects: List<Made> }

// A text that has the values' beginning at every place, so that masking it costs the most.
fn costly(size: Int, number: Int) -> Text { "{number}".pad_start(size, 'a') }

// 5,000 values of nearly 1 MiB in all, which differ only at their ends.
fn costliest_snapshot() -> Snapshot {
  lines = List.filled_by(5_000, i => "PW=aaaa{"b".repeat(191)}{i.zero_pad(4)}")
  copies = List.filled_by(20, i => File { path: costly(512, i), content: lines[0] })
  Snapshot { files: copies + [File { path: ".env", content: lines.join("\n") }] }
}

fn add_project(client: web.Client, number: Int) -> Text {
  id = client.post_json<Made>("/projects", json.encode(Named { name: costly(200, number) })).id
  _ = client.post_json<Made>("/projects/{id}/team", `{"name":"fay"}`)
  _ = client.post_json<Received>("/projects/{id}/snapshots", json.encode(costliest_snapshot()))
  id
}

fn main() {
  server = start()
  (fay, mal, moe) = (sign_up("fay"), sign_up("mal"), sign_up("moe"))
  var id = ""
  for number in 0..10 {
    _ = add_project(moe, number)
    id = add_project(mal, number)
  }

  for number in 0..20 {
    grant = Grant {
      contractor: costly(200, number),
      folder: costly(512, number),
      from: "2020-01-01",
    }

    _ = mal.post_json<Made>("/projects/{id}/grants", json.encode(grant))
  }

  dismiss(mal, id, 1, costly(200, 0))

  // Each of these fails unless it gets a 200.
  _ = fay.request("/projects/{id}", web.Request {})
  _ = fay.request("/projects/{id}/snapshots", web.Request {})
  _ = fay.request("/projects/{id}/credentials?limit=200", web.Request {})
  _ = fay.request("/projects/{id}/credentials/1", web.Request {})
  _ = fay.request("/projects/{id}/grants", web.Request {})
  if fay.get_json<ProjectList>("/projects").projects.size != 20 { panic("the list is wrong") }
  _ = exec.stop(server, :kill, 0s)
}
