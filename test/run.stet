// Fills a project to its limits on the built server, kills that, and reads the project back.
// It starts in an empty folder, with the program's path in PROGRAM and its address in URL.
import exec
import json { Json }
import unix
import web
import ./built { File, Grant, Made, Received, Snapshot, dismiss, sign_up, start }

const credential_count = 5_000
const copies_of_each = 4
const grant_count = 1_000

data Credential is Json { presence: Text, contractor_count: Int, file_count: Int }
data Snapshots is Json { baseline: Int }
data Register is Json { credentials: List<Credential>, total: Int }

// Nearly 4 MiB, with a file for each copy. The values share a prefix, as one provider's keys do.
fn largest_snapshot(setting: Str) -> Snapshot {
  files = List.filled_by(credential_count * copies_of_each, i => File {
    path: "sites/{i % grant_count}/{i}.env",
    content: "{setting}=sk_live_{(i % credential_count).zero_pad(24)}\n{"# padding ".repeat(11)}",
  })

  Snapshot { files }
}

fn submit(api: web.Client, project: Str, snapshot: Snapshot, lapsed: Int) {
  received = api.post_json<Received>("/projects/{project}/snapshots", json.encode(snapshot))
  if received.credentials.lapsed != lapsed { panic("the wrong number of dismissals lapsed") }
}

// Skips as many folders as it may, and only the last one has any files.
fn submit_skipping(api: web.Client, project: Str, snapshot: Snapshot) {
  skip = List.filled_by(49, i => "sites/{grant_count + i}") + ["sites"]
  body = json.encode(Snapshot { ..snapshot, skip })
  received = api.post_json<Received>("/projects/{project}/snapshots", body)
  if received.skipped != snapshot.files.size or received.credentials.present != credential_count {
    panic("the skipped files were miscounted, or their copies were missed")
  }
}

fn main() {
  var server = start()
  api = sign_up("cleo")
  project = api.post_json<Made>("/projects", `{"name":"Shop"}`).id
  for i in 0..grant_count {
    grant = Grant { contractor: "Contractor {i}", folder: "sites/{i}", from: "2020-01-01" }
    _ = api.post_json<Made>("/projects/{project}/grants", json.encode(grant))
  }

  submit(api, project, largest_snapshot("API_KEY"), lapsed: 0)
  for id in 1..=credential_count { dismiss(api, project, id, "a".repeat(200)) }
  submit(api, project, largest_snapshot("API_KEY"), lapsed: 0)
  submit_skipping(api, project, largest_snapshot("API_KEY"))
  submit(api, project, largest_snapshot("TOKEN"), lapsed: credential_count)
  submit(api, project, Snapshot { files: [] }, lapsed: 0)

  move = web.Request { method: "PUT", body: :bytes("application/json", `{"snapshot":2}`) }
  _ = api.request("/projects/{project}/baseline", move)

  _ = exec.stop(server, :kill, 0s)
  server = start()
  if api.get_json<Snapshots>("/projects/{project}/snapshots").baseline != 2 {
    panic("the baseline is wrong")
  }

  expected = Credential { presence: "absent", contractor_count: 1, file_count: copies_of_each }
  register = api.get_json<Register>("/projects/{project}/credentials?limit=200")
  if register.total != credential_count or register.credentials != List.filled(200, expected) {
    panic("the register is wrong")
  }

  if api.get_json<Credential>("/projects/{project}/credentials/{credential_count}") != expected {
    panic("the last credential is wrong")
  }

  // On Windows, :term is a kill.
  stopped = exec.stop(server, :term, 10s)
  if stopped is not :exited(0) and Process.system() is not :windows {
    panic("the server didn't stop cleanly")
  }
}
