// Helpers for the scripts, which run the built server.
import exec
import json { Json }
import settings
import web

data Joined is Json { token: Text }
pub data Made is Json { id: Text }
pub data Grant is Json { contractor: Text, folder: Text, from: Text }
pub data File { path: Text, content: Text }
pub data Snapshot is Json { files: List<File>, skip: List<Text> = [] }
pub data Tally { present: Int, lapsed: Int }
pub data Received is Json { number: Int, skipped: Int, credentials: Tally }

// Starts the server, and waits until it says that it's ready.
pub fn start() -> exec.Child {
  program = settings.program("PROGRAM") else panic("PROGRAM isn't set")
  options = exec.Start {
    output: :pipe,
    error: :inherit,
    overrides: exec.any_environment(),
    settings: [
      exec.EnvVar { name: "REGISTER_KEY", value: "a key that is only for this test script" },
    ],
  }

  :started(server) = exec.start(program, options) else panic("the server didn't start")
  if Exec.stream(server, :output)?.next() is none { panic("the server didn't start") }
  server
}

pub fn sign_up(name: Str) -> web.Client {
  url = settings.url("URL") else panic("URL isn't set")
  var api = web.Client { site: web.site(url) }
  account = json.object().put("name", name).put("password", "a long password").finish()
  token = api.post_json<Joined>("/join", account).token
  api.auth = web.bearer_from_secret(copy token, url)
  api
}

// Dismisses a credential as harmless, for the first snapshot.
pub fn dismiss(member: web.Client, project: Str, id: Int, reason: Str) {
  body = json.object().put("kind", "harmless").put("reason", reason).put("snapshot", 1).finish()
  _ = member.request("/projects/{project}/credentials/{id}/dismissal", web.Request {
    method: "PUT",
    body: :bytes("application/json", body),
  })
}
