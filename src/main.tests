// Tests of the server as a whole. Most of them find each route by themselves.
import json
import server/access_test { Customer }
import server/request_search
import server/scenarios { day, kill, start, stored_rows, wait }
import ./scenes { add_project, dismiss, let_read, mark, send, set_baseline, sign_up, with_server }

fn set_up_customer(name: Str) -> Customer {
  (client, freelancer, spare) =
    (sign_up(name), sign_up("{name}-freelancer"), sign_up("{name}-spare"))
  project = add_project(client, "{name}'s shop")
  _ = client.post("{project}/team", json.object().put("name", "{name}-freelancer").finish())
  spare_id =
    client.post("{project}/team", json.object().put("name", "{name}-spare").finish()).text_at("id")
  _ = send(freelancer, project, [("{name}/.env", "PW=tulip7\nTOKEN=daisy8")])
  _ = send(freelancer, project, [("{name}/.env", "PW=tulip7")])
  _ = mark(freelancer, "{project}/credentials/1", "revoke")
  _ = dismiss(freelancer, "{project}/credentials/1", 2, "coincidence", "{name}'s reason")
  _ = let_read(client, project, "{name}'s contractor", name)
  _ = set_baseline(client, project, 2)
  Customer {
    people: [client, freelancer],
    refused: [
      (freelancer, "POST DELETE /projects/:project/grants/*"),
      (freelancer, "PUT /projects/:project/baseline"),
    ],
    leavers: [(spare, client.new_request("DELETE", "{project}/team/{spare_id}", ""))],
  }
}

test "each route keeps customers apart" with scenarios {
  set_time_limit(5m)

  // A freelancer works for several clients, so any client may add any account by its name.
  access_test.run(with_server, set_up_customer, [
    :shared_input("POST /projects/:project/team", "name"),
  ])
}

// This fails if a generated request breaks a rule in state.stet, causes a panic or gets a 500.
test "no sequence of requests breaks a rule" (seed: request_search.Seed) with scenarios {
  request_search.run(with_server, seed, set_up_customer)
}

test "an old session needs the password to delete the account" with scenarios {
  with_server(() => {
    ann = sign_up("ann")
    wait(day)
    expect ann.delete("/me").status() == 403
    expect ann.call("DELETE", "/me", `{"password":"ann password"}`).status() == 204
  })
}

// Serves with any key, as earlier versions did.
fn serve_unchecked() {
  with saved_state.Store = database.open() {
    http.serve(
      "127.0.0.1",
      scenarios.port,
      http.Config {},
      sign_in,
      error_response,
      add_routes,
      store: database.upkeep(),
    )
  }
}

fn main_or_unchecked() -> u8 {
  if Env.get("CHECKS_KEY") != "no" { return main() }
  serve_unchecked() catch _ { return 1 }
  0
}

test "with the wrong key for one project, nothing of it is shown or taken to be gone"
    with scenarios {
  keys = ["k", "x"].map(letter => "REGISTER_KEY={letter.repeat(32)}")
  right = each(0, 1)
  scenarios.run(main_or_unchecked, settings: ["CHECKS_KEY=no", keys[0]], () => {
    cleo = sign_up("cleo")
    projects = keys.map(key => {
      start([key])
      project = add_project(cleo)
      _ = send(cleo, project, [(".env", "PW=tulip7")])
      project
    })

    start(["CHECKS_KEY=yes", keys[right]])
    expect cleo.get("{projects[right]}/credentials").int_at("total") == 1
    expect cleo.get("{projects[1 - right]}/credentials").status() == 500
    expect send(cleo, projects[1 - right], [("run.sh", "login tulip7")]).status() == 500
  })
}
