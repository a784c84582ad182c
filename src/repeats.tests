// A request that repeats an idempotency key isn't done again, and never says that an open
// credential needs no more work.
import server/members
import server/private_rows { Private }
import server/scenarios { Reply, kill, start, stored_rows }
import server/verbs { Verbs }
import ./access
import ./credential { Confirmation }
import ./main
import ./scenes { add_project, dismiss, mark, send, set_up_team, sign_up, with_server }

fn is_already_done(reply: Reply) -> Bool {
  reply.status() == 409 and reply.text_at("error") == "already_done"
}

test "a project is saved once for each idempotency key, and survives a crash" with scenarios {
  with_server(() => {
    cleo = sign_up("cleo").with_header("idempotency-key", "k")
    project = add_project(cleo)
    kill()
    start([])
    expect add_project(cleo) == project
    expect stored_rows("projects").size == 1
  })
}

test "a removed freelancer can't get a reply again by repeating its key" with scenarios {
  with_server(() => {
    (cleo, fay) = (sign_up("cleo"), sign_up("fay").with_header("idempotency-key", "k"))
    project = add_project(cleo)
    fay_id = cleo.post("{project}/team", `{"name":"fay"}`).text_at("id")
    _ = send(cleo, project, [(".env", "PW=tulip7")])
    expect mark(fay, "{project}/credentials/1", "revoke").status() == 200
    expect cleo.delete("{project}/team/{fay_id}").status() == 204
    expect is_already_done(mark(fay, "{project}/credentials/1", "revoke"))
  })
}

test "a repeated revocation doesn't say that a returned password is closed" with scenarios {
  with_server(() => {
    (_, fay, project) = set_up_team()
    first = "{project}/credentials/1"
    _ = send(fay, project, [(".env", "DB_PASSWORD=tulip7")])
    _ = send(fay, project, [])
    earlier = fay.with_header("idempotency-key", "a")
    expect mark(earlier, first, "revoke").text_at("status") == "closed"

    _ = send(fay, project, [(".env", "DB_PASSWORD=tulip7")])
    for _ in 0..2 {
      expect is_already_done(mark(earlier, first, "revoke"))
      kill()
      start([])
    }

    shown = fay.get(first)
    expect shown.text_at("status") == "open" and shown.text_at("presence") == "returned"
    expect shown.json_at("revoked") == "false"
    for _ in 0..2 {
      renewed = mark(fay.with_header("idempotency-key", "b"), first, "revoke")
      expect renewed.status() == 200 and renewed.text_at("status") == "open"
    }
  })
}

test "a repeated request neither renews a lapsed dismissal nor shows it as dismissed"
    with scenarios {
  with_server(() => {
    (_, fay, project) = set_up_team()
    first = "{project}/credentials/1"
    _ = send(fay, project, [("web/.env.example", "API_TOKEN=changeme")])
    _ = dismiss(fay, first, 1, reason: "changeme is a sample")
    dismisser = fay.with_header("idempotency-key", "a")
    marker = fay.with_header("idempotency-key", "b")
    expect dismiss(dismisser, first, 1).text_at("status") == "dismissed"
    expect mark(marker, first, "issue").text_at("status") == "dismissed"

    _ = send(fay, project, [("ops/run.sh", "connect changeme")])
    expect is_already_done(dismiss(dismisser, first, 1))
    expect is_already_done(mark(marker, first, "issue"))

    shown = fay.get(first)
    expect shown.text_at("status") == "open" and shown.int_at("dismissal.lapsed_in") == 2
    expect not shown.contains("changeme")
  })
}

test "a repeat gets its first reply only if that said open, and never changes anything"
    with scenarios {
  (step, done) = (each("issue", "deploy", "revoke"), each(true, false))
  before = each("present", "absent", "dismissed", "closed")
  with_server(() => {
    (_, fay, project) = set_up_team()
    (first, repeater) = ("{project}/credentials/1", fay.with_header("idempotency-key", "a"))
    _ = send(fay, project, [(".env", "PW=tulip7")])
    if before == "dismissed" { _ = dismiss(fay, first, 1) }
    if before == "closed" { _ = mark(fay, first, "revoke") }
    if before is "absent" | "closed" { _ = send(fay, project, []) }
    reply = mark(repeater, first, step, done)

    _ = send(fay, project, [("run.sh", "login tulip7")])
    shown = fay.get(first)
    repeat = mark(repeater, first, step, done)
    if reply.text_at("status") == "open" {
      expect repeat.status() == 200 and repeat.body == reply.body
    } else {
      expect is_already_done(repeat)
    }

    expect shown.text_at("status") == "open" and fay.get(first).body == shown.body
  })
}

// Confirms `revoke` as earlier versions did, which stored the reply whatever it said.
fn revoke_as_before(caller: SignedIn<Text>, request: Request, project: Str, id: Int) -> Response {
  database.write(request, caller, (state, tx) => {
    viewer = access.writer_for(state, tx, project)
    var credential = viewer.open(state.credentials.get((project, id)) else panic("it's listed"))
    credential.mark(:revoke, Confirmation { by: "fay", at: tx.now })
    state.credentials.put((project, id), Private(project, credential))
    http.json(200, json.object().put("status", credential.status().name).finish())
  })
}

fn serve_as_before() {
  with saved_state.Store = database.open() {
    http.serve(
      "127.0.0.1",
      scenarios.port,
      http.Config {},
      request => members.identify_caller(request, database.members()),
      http.coded_errors,
      router => router.write(
        "PUT /projects/:project/credentials/:id/checklist/revoke",
        revoke_as_before,
      ),
      store: database.upkeep(),
    )
  }
}

fn main_or_earlier() -> u8 {
  if Env.get("VERSION") != "earlier" { return main.main() }
  serve_as_before() catch _ { return 1 }
  0
}

test "a reply that an earlier version stored is repeated, unless it says closed" with scenarios {
  scenarios.run(main_or_earlier, settings: ["REGISTER_KEY={"k".repeat(32)}"], () => {
    (_, fay, project) = set_up_team()
    (gone, kept) = ("{project}/credentials/1", "{project}/credentials/2")
    (one, other) =
      (fay.with_header("idempotency-key", "a"), fay.with_header("idempotency-key", "b"))
    _ = send(fay, project, [(".env", "PW=tulip7\nTOKEN=daisy8")])
    _ = send(fay, project, [(".env", "TOKEN=daisy8")])

    start(["VERSION=earlier"])
    for _ in 0..2 {
      expect mark(one, gone, "revoke").text_at("status") == "closed"
      expect mark(other, kept, "revoke").text_at("status") == "open"
    }

    start(["VERSION=current"])
    _ = send(fay, project, [(".env", "PW=tulip7\nTOKEN=daisy8")])
    expect is_already_done(mark(one, gone, "revoke"))
    expect mark(other, kept, "revoke").body == `{"status":"open"}`
    expect fay.get(gone).text_at("status") == "open"
  })
}
