// Helpers for the tests that run the real server on a simulated network, disk and clock.
import json
import server/scenarios { TestClient, anonymous, as_user }
import ./main

pub fn with_server(scene: fn()) { scenarios.run(main.main, scene) }

pub fn sign_up(name: Str) -> TestClient {
  as_user(name).with_login(anonymous().post("/join", "name={name}&password={name}+password", :form))
}

// Returns the new project's path.
pub fn add_project(client: TestClient, name: Str = "Shop") -> Text {
  "/projects/{client.post("/projects", json.object().put("name", name).finish()).text_at("id")}"
}

// Returns a client, her freelancer, and the path of their project.
pub fn set_up_team() -> (TestClient, TestClient, Text) {
  (cleo, fay) = (sign_up("cleo"), sign_up("fay"))
  project = add_project(cleo)
  expect cleo.post("{project}/team", `{"name":"fay"}`).status() == 201
  (cleo, fay, project)
}
