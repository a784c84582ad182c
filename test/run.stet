// Fills a project to its limits on the built server, kills that, and reads the project back.
// It starts in an empty folder, with the program's path in PROGRAM and its address in URL.
import exec
import json { Json }
import settings
import unix
import web

const credential_count = 5_000
const copies_of_each = 4
const grant_count = 1_000

data Joined is Json { token: Text }
data Made is Json { id: Text }
data Grant is Json { contractor: Text, folder: Text, from: Text }
data File { path: Text, content: Text }
data Snapshot is Json { files: List<File> }
data Received is Json { number: Int }
data Credential is Json { presence: Text, contractor_count: Int, file_count: Int }
data Register is Json { credentials: List<Credential>, total: Int }

// Starts the server, and waits until it says that it's ready.
fn start() -> exec.Child {
  program = settings.program("PROGRAM") else panic("PROGRAM isn't set")
  options = exec.Start {
    output: :pipe,
    error: :inherit,
    overrides: exec.any_environment(),
    settings: [
      exec.EnvVar { name: "REGISTER_KEY", value: "a key that is only for this test script" },
    ],
  }

  :started(server) = exec.start(program, options) else panic("the server didn't start")
  if Exec.stream(server, :output)?.next() is none { panic("the server didn't start") }
  server
}

// Nearly 4 MiB, with a file for each copy. The values share a prefix, as one provider's keys do.
fn largest_snapshot() -> Snapshot {
  files = List.filled_by(credential_count * copies_of_each, i => File {
    path: "sites/{i % grant_count}/{i}.env",
    content: "API_KEY=sk_live_{(i % credential_count).zero_pad(24)}\n{"# padding ".repeat(11)}",
  })

  Snapshot { files }
}

fn main() {
  url = settings.url("URL") else panic("URL isn't set")
  var api = web.Client { site: web.site(url) }, server = start()
  token = api.post_json<Joined>("/join", `{"name":"cleo","password":"a long password"}`).token
  api.auth = web.bearer_from_secret(copy token, url)
  project = api.post_json<Made>("/projects", `{"name":"Shop"}`).id
  for i in 0..grant_count {
    grant = Grant { contractor: "Contractor {i}", folder: "sites/{i}", from: "2020-01-01" }
    _ = api.post_json<Made>("/projects/{project}/grants", json.encode(grant))
  }

  for snapshot in [largest_snapshot(), Snapshot { files: [] }] {
    _ = api.post_json<Received>("/projects/{project}/snapshots", json.encode(snapshot))
  }

  _ = exec.stop(server, :kill, 0s)
  server = start()
  expected = Credential { presence: "absent", contractor_count: 1, file_count: copies_of_each }
  register = api.get_json<Register>("/projects/{project}/credentials?limit=200")
  if register.total != credential_count or register.credentials != List.filled(200, expected) {
    panic("the register is wrong")
  }

  if api.get_json<Credential>("/projects/{project}/credentials/{credential_count}") != expected {
    panic("the last credential is wrong")
  }

  // On Windows, :term is a kill.
  stopped = exec.stop(server, :term, 10s)
  if stopped is not :exited(0) and Process.system() is not :windows {
    panic("the server didn't stop cleanly")
  }
}
