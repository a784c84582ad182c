// Helpers for the tests that run the real server on a simulated network, disk and clock.
import json
import server/scenarios { Reply, TestClient, anonymous, as_user }
import ./main

pub fn with_server(scene: fn()) {
  scenarios.run(main.main, settings: ["REGISTER_KEY={"k".repeat(32)}"], scene)
}

pub fn sign_up(name: Str) -> TestClient {
  as_user(name).with_login(anonymous().post("/join", "name={name}&password={name}+password", :form))
}

// Returns the new project's path.
pub fn add_project(client: TestClient, name: Str = "Shop") -> Text {
  "/projects/{client.post("/projects", json.object().put("name", name).finish()).text_at("id")}"
}

// Returns a client, her freelancer, and the path of their project.
pub fn set_up_team() -> (TestClient, TestClient, Text) {
  (cleo, fay) = (sign_up("cleo"), sign_up("fay"))
  project = add_project(cleo)
  expect cleo.post("{project}/team", `{"name":"fay"}`).status() == 201
  (cleo, fay, project)
}

data File is json.Json { path: Text, content: Text }

// Sends a snapshot of these paths and contents. A scene begins on 2027-03-01.
pub fn send(
  sender: TestClient,
  project: Str,
  files: [(Str, Str)],
  taken_on: Str = "2027-03-01",
  skip: [Text] = [],
) -> Reply {
  listed = files.map(((path, content)) => File { path, content })
  var body = json.object().put("taken_on", taken_on).put("files", listed)
  if not skip.is_empty() { body = body.put("skip", skip) }
  sender.post("{project}/snapshots", body.finish())
}

pub fn set_baseline(member: TestClient, project: Str, snapshot: Int) -> Reply {
  member.put("{project}/baseline", json.object().put("snapshot", snapshot).finish())
}

pub fn mark(member: TestClient, credential: Str, step: Str, done: Bool = true) -> Reply {
  member.put("{credential}/checklist/{step}", json.object().put("done", done).finish())
}

pub fn dismiss(
  member: TestClient,
  credential: Str,
  snapshot: Int,
  kind: Str = "harmless",
  reason: Str = "A sample",
) -> Reply {
  body = json.object().put("kind", kind).put("reason", reason).put("snapshot", snapshot)
  member.put("{credential}/dismissal", body.finish())
}

pub fn let_read(
  client: TestClient,
  project: Str,
  contractor: Str,
  folder: Str,
  from: Str = "2025-01-01",
  until: Str = "2025-12-31",
) -> Reply {
  grant = json.object().put("contractor", contractor).put("folder", folder)
  client.post("{project}/grants", grant.put("from", from).put("until", until).finish())
}

// Reads a path, and expects the reply to show none of the values that the scenes use most.
pub fn look(member: TestClient, path: Str) -> Reply {
  reply = member.get(path)
  for value in ["postgres", "changeme", "tulip7"] { expect not reply.contains(value) }
  reply
}

// The status and presence of the project's first credential.
pub fn standing(member: TestClient, project: Str) -> (Text, Text) {
  shown = look(member, "{project}/credentials/1")
  (shown.text_at("status"), shown.text_at("presence"))
}

// The ids of the project's credentials, in the list's order.
pub fn ranking(member: TestClient, project: Str, query: Str = "") -> List<Int> {
  listed = look(member, "{project}/credentials{query}")
  List.filled_by(listed.int_at("total"), at => listed.int_at("credentials.{at}.id"))
}
