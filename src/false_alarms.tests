// Teammates set false alarms aside. Every read here goes through `look`, so none shows a value.
import tasks
import server/scenarios {
  TestClient, checkpoint, count_writes_containing, kill, start, stored_rows,
}
import ./scenes { dismiss, let_read, look, mark, ranking, send, set_up_team, sign_up, with_server }

const web_env = ("web/.env", "DB_PASSWORD=tulip7")

// The password is gone from the first file, though its word isn't, and the sample has moved down.
const second_files = [
  ("ops/compose.yml", "image: postgres:13"),
  ("web/.env.example", "# sample\nAPI_TOKEN=changeme"),
  web_env,
]

// The credentials are postgres, changeme and tulip7, and the freelancer has dismissed the second.
fn set_up_shop() -> (TestClient, TestClient, Text) {
  (cleo, fay, project) = set_up_team()
  _ = let_read(cleo, project, "Bob", "ops", "2024-01-01", "2024-06-30")
  _ = send(fay, project, [
    ("ops/compose.yml", "image: postgres:13\nPOSTGRES_PASSWORD: postgres"),
    ("web/.env.example", "API_TOKEN=changeme"),
    web_env,
  ])
  reply = dismiss(fay, "{project}/credentials/2", 1, reason: "changeme is a sample")
  expect reply.status() == 200 and reply.body == `{"status":"dismissed","presence":"present"}`
  (cleo, fay, project)
}

test "a dismissed credential is listed after the open ones, even after a restart" with scenarios {
  with_server(() => {
    (cleo, _, project) = set_up_shop()
    for _ in 0..2 {
      expect ranking(cleo, project) == [1, 3, 2] and ranking(cleo, project, "?status=") == [1, 3, 2]
      expect ranking(cleo, project, "?status=open") == [1, 3]
        and ranking(cleo, project, "?status=dismissed") == [2]
      shown = look(cleo, "{project}/credentials/2")
      expect shown.text_at("dismissal.at").starts_with("2027-03-01T09:")
      expect shown.json_at("dismissal").replace(shown.text_at("dismissal.at"), "")
        == `{"kind":"harmless","reason":"*** is a sample","snapshot":1,"by":"fay","at":""}`
      kill()
      start([])
    }
  })
}

test "a refused dismissal changes nothing" with scenarios {
  with_server(() => {
    (_, fay, project) = set_up_shop()
    (sam, third) = (sign_up("sam"), "{project}/credentials/3")
    saved = stored_rows("credentials")
    for snapshot in [-1, 0, 2] { expect dismiss(fay, third, snapshot).status() == 409 }
    expect dismiss(fay, third, 1, "other").status() == 400
    for reason in ["", " \n\u{a0}", "a".repeat(201), "€".repeat(67)] {
      expect dismiss(fay, third, 1, reason: reason).status() == 400
    }

    expect dismiss(sam, third, 1).status() == 404
    expect dismiss(fay, "{project}/credentials/9", 1).status() == 404
    for id in [1, 2] {
      expect dismiss(fay, "{project}/credentials/{id}", 1, "coincidence").status() == 409
    }

    expect stored_rows("credentials") == saved and ranking(fay, project, "?status=open") == [1, 3]
    expect dismiss(fay, third, 1, reason: "a".repeat(200)).status() == 200
  })
}

test "a dismissal is refused as closed, then as not the latest, and then as not revoked"
    with scenarios {
  with_server(() => {
    (_, fay, project) = set_up_team()
    first = "{project}/credentials/1"
    _ = send(fay, project, [(".env", "PW=tulip7")])
    _ = send(fay, project, [])
    stale = dismiss(fay, first, 1, "coincidence")
    unrevoked = dismiss(fay, first, 2, "coincidence")
    _ = mark(fay, first, "revoke")
    closed = dismiss(fay, first, 1, "coincidence")
    expect [stale, unrevoked, closed].map(reply => (reply.status(), reply.text_at("error")))
      == [(409, "not_latest"), (409, "not_revoked"), (409, "closed")]
  })
}

test "a coincidence is dismissed only while it's confirmed revoked" with scenarios {
  with_server(() => {
    (_, fay, project) = set_up_shop()
    first = "{project}/credentials/1"
    expect send(fay, project, second_files).int_at("credentials.lapsed") == 0
    _ = mark(fay, first, "revoke")
    expect dismiss(fay, first, 1, "coincidence").status() == 409
    expect dismiss(fay, first, 2, "coincidence").body
      == `{"status":"dismissed","presence":"leftover"}`
    expect look(fay, first).text_at("exposed_to.0.contractor") == "Bob"
    expect ranking(fay, project) == [3, 1, 2]

    expect mark(fay, first, "deploy", done: false).text_at("status") == "dismissed"
    expect mark(fay, first, "revoke", done: false).text_at("status") == "open"
    expect not look(fay, first).contains("dismissal")
    expect mark(fay, first, "revoke").text_at("status") == "open"
    expect dismiss(fay, first, 2, "coincidence").text_at("status") == "dismissed"
  })
}

test "a dismissed credential closes only when it's revoked and absent" with scenarios {
  with_server(() => {
    (_, fay, project) = set_up_shop()
    second = "{project}/credentials/2"
    _ = send(fay, project, [])
    expect dismiss(fay, second, 2).body == `{"status":"dismissed","presence":"absent"}`
    expect mark(fay, second, "revoke").text_at("status") == "closed"
    expect dismiss(fay, second, 2).status() == 409
    expect mark(fay, second, "revoke", done: false).text_at("status") == "dismissed"
  })
}

test "a reason is never logged, or saved unencrypted" with scenarios {
  with_server(() => {
    since = checkpoint()
    _ = set_up_shop()
    expect count_writes_containing("web/.env.example") > 0
    for text in ["changeme", "is a sample"] {
      expect count_writes_containing(text) == 0 and since.places_reached(text).is_empty()
    }
  })
}

test "a reason is masked for a value that's only recognized later" with scenarios {
  with_server(() => {
    (_, fay, project) = set_up_team()
    first = "{project}/credentials/1"
    sample = ("a.env", "API_TOKEN=changeme")
    _ = send(fay, project, [sample])
    _ = dismiss(fay, first, 1, reason: "not zebra9")
    _ = send(fay, project, [sample, ("b.env", "DB_PASSWORD=zebra9")])
    expect ranking(fay, project, "?status=dismissed") == [1]
      and ranking(fay, project, "?status=open") == [2]
    expect look(fay, first).text_at("dismissal.reason") == "not ***"
    expect count_writes_containing("zebra9") == 0
  })
}

test "anyone on the team replaces or removes a dismissal, which changes nothing else"
    with scenarios {
  with_server(() => {
    (cleo, fay, project) = set_up_shop()
    first = "{project}/credentials/1"
    _ = mark(fay, first, "revoke")
    before = look(fay, first)
    _ = dismiss(fay, first, 1, "coincidence")
    _ = dismiss(cleo, first, 1, reason: "Never used")
    expect sign_up("sam").delete("{first}/dismissal").status() == 404
    expect fay.delete("{project}/credentials/9/dismissal").status() == 404

    shown = look(fay, first)
    expect ["kind", "reason", "by"].map(field => shown.text_at("dismissal.{field}"))
      == ["harmless", "Never used", "cleo"]
    for field in ["presence", "exposed_to", "checklist", "history"] {
      expect shown.json_at(field) == before.json_at(field)
    }

    for _ in 0..2 {
      expect fay.delete("{first}/dismissal").status() == 204
        and look(fay, first).body == before.body
    }
  })
}

fn expect_lapsed(member: TestClient, credential: Str, snapshot: Int) {
  shown = look(member, credential)
  expect shown.text_at("status") == "open" and shown.int_at("dismissal.lapsed_in") == snapshot
}

test "a changed excerpt, a new file and a returning value each lapse a dismissal" with scenarios {
  with_server(() => {
    (_, fay, project) = set_up_shop()
    (first, second) = ("{project}/credentials/1", "{project}/credentials/2")
    _ = send(fay, project, second_files)
    _ = mark(fay, first, "revoke")
    _ = dismiss(fay, first, 2, "coincidence", "postgres is the image")

    third_files = [
      ("ops/compose.yml", "POSTGRES_PASSWORD: postgres"),
      second_files[1],
      web_env,
      ("ops/run.sh", "connect changeme"),
    ]
    _ = send(fay, project, third_files)
    for credential in [first, second] { expect_lapsed(fay, credential, 3) }
    _ = send(fay, project, second_files)
    for credential in [first, second] { expect_lapsed(fay, credential, 3) }

    for (credential, kind) in [(first, "coincidence"), (second, "harmless")] {
      expect dismiss(fay, credential, 4, kind).text_at("status") == "dismissed"
      expect not look(fay, credential).contains("lapsed_in")
    }

    _ = send(fay, project, [web_env])
    for credential in [first, second] {
      expect look(fay, credential).text_at("presence") == "absent"
    }

    expect ranking(fay, project, "?status=closed") == [1]
      and ranking(fay, project, "?status=dismissed") == [2]
    expect ranking(fay, project) == [3, 2, 1]
    expect dismiss(fay, first, 5, "coincidence").status() == 409

    _ = send(fay, project, second_files)
    for credential in [first, second] {
      expect_lapsed(fay, credential, 6)
      expect look(fay, credential).text_at("presence") == "returned"
    }

    expect look(fay, first).json_at("revoked") == "false"
    _ = mark(fay, first, "revoke", done: false)  // There's no confirmation to take back.
    expect_lapsed(fay, first, 6)

    listed = look(fay, "{project}/snapshots")
    expect List.filled_by(6, at => listed.int_at("snapshots.{at}.credentials.lapsed"))
      == [0, 0, 2, 0, 0, 2]
  })
}

test "an extra copy lapses a dismissal, even if there were as many before" with scenarios {
  with_server(() => {
    (cleo, fay, project) = set_up_team()
    (first, line) = ("{project}/credentials/1", "API_TOKEN=changeme\n")
    _ = send(fay, project, [("a.env", line.repeat(2))])
    _ = dismiss(fay, first, 1)
    _ = send(fay, project, [("a.env", line)])
    expect look(fay, first).text_at("status") == "dismissed"
    _ = send(fay, project, [("a.env", line.repeat(2))])
    expect_lapsed(fay, first, 3)

    expect dismiss(fay, first, 3).text_at("status") == "dismissed"
    for _ in 0..2 {
      expect cleo.delete("{first}/dismissal").status() == 204
      expect look(fay, first).text_at("status") == "open"
        and not look(fay, first).contains("dismissal")
    }
  })
}

test "so does a renamed file, or a new secret beside the copy, and it lapses only once"
    with scenarios {
  sample = ("a.env", "API_TOKEN=changeme # or zebra9")
  files = each([("b.env", sample.1), ("c.env", "")], [sample, ("c.env", "PW=zebra9")])
  with_server(() => {
    (_, fay, project) = set_up_team()
    first = "{project}/credentials/1"
    _ = send(fay, project, [sample])
    _ = dismiss(fay, first, 1)
    expect send(fay, project, files).int_at("credentials.lapsed") == 1
    expect send(fay, project, [("d.env", sample.1)]).int_at("credentials.lapsed") == 0
    expect_lapsed(fay, first, 2)
    expect fay.delete("{first}/dismissal").status() == 204
      and not look(fay, first).contains("dismissal")
  })
}

test "a dismissal that races a new copy is refused, or else lapses" with scenarios {
  with_server(() => {
    (cleo, fay, project) = set_up_team()
    first = "{project}/credentials/1"
    _ = send(fay, project, [("a.env", "API_TOKEN=changeme")])
    (sent, dismissed) = simulate(
      only: [],
      () => tasks.all(
        () => send(fay, project, [("b.env", "API_TOKEN=changeme")]),
        () => dismiss(cleo, first, 1),
      ),
    )
    expect (dismissed.status(), sent.int_at("credentials.lapsed")) is (200, 1) | (409, 0)
    expect look(fay, first).text_at("status") == "open"
  })
}

test "a coincidence that races the taking back of its revocation doesn't stand" with scenarios {
  with_server(() => {
    (cleo, fay, project) = set_up_shop()
    first = "{project}/credentials/1"
    _ = mark(fay, first, "revoke")
    _ = simulate(
      only: [],
      () => tasks.all(
        () => mark(fay, first, "revoke", done: false),
        () => dismiss(cleo, first, 1, "coincidence"),
      ),
    )
    expect not look(fay, first).contains("dismiss")
  })
}
