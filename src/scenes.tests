// Helpers for the tests that run the real server on a simulated network, disk and clock.
import json
import server/scenarios { Reply, TestClient, anonymous, as_user }
import ./main

pub fn with_server(scene: fn()) {
  scenarios.run(main.main, settings: ["REGISTER_KEY={"k".repeat(32)}"], scene)
}

pub fn sign_up(name: Str) -> TestClient {
  as_user(name).with_login(anonymous().post("/join", "name={name}&password={name}+password", :form))
}

// Returns the new project's path.
pub fn add_project(client: TestClient, name: Str = "Shop") -> Text {
  "/projects/{client.post("/projects", json.object().put("name", name).finish()).text_at("id")}"
}

// Returns a client, her freelancer, and the path of their project.
pub fn set_up_team() -> (TestClient, TestClient, Text) {
  (cleo, fay) = (sign_up("cleo"), sign_up("fay"))
  project = add_project(cleo)
  expect cleo.post("{project}/team", `{"name":"fay"}`).status() == 201
  (cleo, fay, project)
}

data File is json.Json { path: Text, content: Text }

// Sends a snapshot of these paths and contents. A scene begins on 2027-03-01.
pub fn send(
  sender: TestClient,
  project: Str,
  files: [(Str, Str)],
  taken_on: Str = "2027-03-01",
  skip: [Text] = [],
) -> Reply {
  listed = files.map(((path, content)) => File { path, content })
  var body = json.object().put("taken_on", taken_on).put("files", listed)
  if not skip.is_empty() { body = body.put("skip", skip) }
  sender.post("{project}/snapshots", body.finish())
}

pub fn set_baseline(member: TestClient, project: Str, snapshot: Int) -> Reply {
  member.put("{project}/baseline", json.object().put("snapshot", snapshot).finish())
}

pub fn mark(member: TestClient, credential: Str, step: Str, done: Bool = true) -> Reply {
  member.put("{credential}/checklist/{step}", json.object().put("done", done).finish())
}

pub fn dismiss(
  member: TestClient,
  credential: Str,
  snapshot: Int,
  kind: Str = "harmless",
  reason: Str = "A sample",
) -> Reply {
  body = json.object().put("kind", kind).put("reason", reason).put("snapshot", snapshot)
  member.put("{credential}/dismissal", body.finish())
}

pub fn let_read(
  client: TestClient,
  project: Str,
  contractor: Str,
  folder: Str,
  from: Str = "2025-01-01",
  until: Str = "2025-12-31",
) -> Reply {
  grant = json.object().put("contractor", contractor).put("folder", folder)
  client.post("{project}/grants", grant.put("from", from).put("until", until).finish())
}
