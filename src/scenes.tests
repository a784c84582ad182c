// Helpers for the tests that run the real server on a simulated network, disk and clock.
import json
import server/scenarios { TestClient, anonymous, as_user }
import ./main

pub fn with_server(scene: fn()) { scenarios.run(main.main, scene) }

pub fn sign_up(name: Str) -> TestClient {
  as_user(name).with_login(anonymous().post("/join", "name={name}&password={name}+password", :form))
}

// Returns the new project's path.
pub fn add_project(client: TestClient, name: Str = "Shop") -> Text {
  "/projects/{client.post("/projects", json.object().put("name", name).finish()).text_at("id")}"
}
