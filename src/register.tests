import tasks
import server/scenarios
import ./scenes { let_read, mark, ranking, send, set_up_team, with_server }

test "a credential shows where its copies are and were" with scenarios {
  with_server(() => {
    (cleo, fay, project) = set_up_team()
    _ = send(
      fay,
      project,
      [(".env", "HOST=db\nPW=tulip7"), ("run.sh", "login tulip7")],
      "2027-01-01",
    )
    _ = send(fay, project, [("run.sh", "login tulip7 q7Zp2LmX9vRt4KbW8nYc")])
    shown = cleo.get("{project}/credentials/1")
    expect shown.text_at("presence") == "leftover" and shown.text_at("hint") == "***"
    expect shown.json_at("history.0")
      == `{"path":".env","gone_in":{"number":2,"taken_on":"2027-03-01"},"copies":[{"line":2,"excerpt":"PW=***"}]}`

    new = cleo.get("{project}/credentials?presence=present")
    expect new.int_at("total") == 1 and new.text_at("credentials.0.hint") == "***8nYc"
    expect new.text_at("credentials.0.found_by") == "randomness"
    expect cleo.get("{project}/credentials?offset=1&limit=1").int_at("credentials.0.id") == 2
    expect cleo.get("{project}/credentials?offset=9").int_at("credentials.size") == 0
    expect cleo.get("{project}/credentials/3").status() == 404
  })
}

test "a credential closes once it's revoked and gone, and reopens if it returns" with scenarios {
  with_server(() => {
    (cleo, fay, project) = set_up_team()
    first = "{project}/credentials/1"
    _ = send(fay, project, [(".env", "PW=tulip7"), ("run.sh", "login tulip7")])
    for step in Step.all {
      expect mark(fay, first, step.name).text_at("status") == "open"
    }

    _ = mark(cleo, first, "revoke")
    expect cleo.get(first).text_at("checklist.steps.2.by") == "fay"

    _ = send(fay, project, [("run.sh", "login tulip7")])
    expect cleo.get(first).text_at("status") == "open"
    expect cleo.get(first).json_at("checklist.remove_from")
      == `[{"path":".env","done":true},{"path":"run.sh","done":false}]`

    _ = send(fay, project, [("run.sh", "login")])
    expect cleo.get("{project}/credentials?status=closed").int_at("total") == 1

    _ = send(fay, project, [("backup/run.sh", "login tulip7")])
    expect cleo.get("{project}/credentials?status=open&presence=returned").int_at("total") == 1
  })
}

test "a confirmation can be taken back, and a removal can't be ticked by hand" with scenarios {
  with_server(() => {
    (_, fay, project) = set_up_team()
    first = "{project}/credentials/1"
    _ = send(fay, project, [(".env", "PW=tulip7")])
    expect mark(fay, first, "remove").status() == 404
    _ = send(fay, project, [])
    expect fay.get(first).text_at("status") == "open"
    expect mark(fay, first, "revoke").text_at("status") == "closed"
    expect mark(fay, first, "revoke", done: false).text_at("status") == "open"
  })
}

test "steps that are confirmed during a snapshot are all kept" with scenarios {
  with_server(() => {
    (cleo, fay, project) = set_up_team()
    first = "{project}/credentials/1"
    _ = send(fay, project, [(".env", "PW=tulip7")])
    _ = simulate(
      only: [],
      () => tasks.all(
        () => send(fay, project, []),
        () => mark(cleo, first, "revoke"),
        () => mark(fay, first, "issue"),
      ),
    )
    shown = fay.get(first)
    expect shown.text_at("status") == "closed" and shown.text_at("checklist.steps.0.by") == "fay"
  })
}

test "credentials are ranked by contractors and then files, with closed ones last" with scenarios {
  with_server(() => {
    (cleo, fay, project) = set_up_team()
    _ = let_read(cleo, project, "Bob", ".")
    _ = let_read(cleo, project, "Eve", "web")
    files = [("webhooks/a", "PW=tulip7\nPW=daisy8"), ("ops/b", "daisy8"), ("web/c", "PW=poppy9")]
    _ = send(fay, project, files)
    expect ranking(fay, project) == [3, 2, 1]

    _ = send(fay, project, files[..2])
    expect ranking(fay, project) == [3, 2, 1]
    _ = mark(fay, "{project}/credentials/3", "revoke")
    expect ranking(fay, project) == [2, 1, 3]
  })
}

test "a replaced value keeps its exposure, and its replacement has none" with scenarios {
  with_server(() => {
    (cleo, fay, project) = set_up_team()
    first = "{project}/credentials/1"
    _ = let_read(cleo, project, "Bob", "web")
    _ = send(fay, project, [("web/.env", "PW=tulip7")])
    _ = send(fay, project, [("web/.env", "PW=daisy8")])
    expect mark(fay, first, "revoke").text_at("status") == "closed"
    expect fay.get(first).text_at("exposed_to.0.contractor") == "Bob"
    expect fay.get("{project}/credentials/2").int_at("exposed_to.size") == 0

    // A grant that's remembered afterward counts too, unless the client withdraws it.
    eve = let_read(cleo, project, "Eve", ".").text_at("id")
    expect fay.get(first).int_at("contractor_count") == 2
    _ = cleo.delete("{project}/grants/{eve}")
    expect fay.get(first).int_at("contractor_count") == 1
  })
}

test "backdating a deletion clears nobody" with scenarios {
  with_server(() => {
    (cleo, fay, project) = set_up_team()
    _ = send(fay, project, [(".env", "PW=tulip7")], "2020-01-01")
    _ = let_read(cleo, project, "Bob", ".")
    _ = send(fay, project, [], "2021-01-01")
    _ = let_read(cleo, project, "Eve", ".")
    shown = fay.get("{project}/credentials/1")
    expect shown.int_at("exposed_to.size") == 1
      and shown.text_at("exposed_to.0.contractor") == "Bob"
  })
}

test "a value that has returned stays returned, though it's revoked and leaves a file"
    with scenarios {
  with_server(() => {
    (_, fay, project) = set_up_team()
    first = "{project}/credentials/1"
    both = [("a.env", "PW=tulip7"), ("b.env", "PW=tulip7")]
    _ = send(fay, project, both)
    _ = send(fay, project, [])
    _ = send(fay, project, both)
    _ = mark(fay, first, "revoke")
    _ = send(fay, project, both[..1])
    shown = fay.get(first)
    expect shown.text_at("status") == "open" and shown.text_at("presence") == "returned"
    expect shown.json_at("revoked") == "true"
    expect fay.get("{project}/credentials?presence=leftover").int_at("total") == 0
  })
}

test "the list has 50 credentials, or up to 200 if it's asked" with scenarios {
  with_server(() => {
    (_, fay, project) = set_up_team()
    content = List.filled_by(51, i => "PW=tulip{100 + i}").join("\n")
    _ = send(fay, project, [(".env", content)])
    listed = fay.get("{project}/credentials")
    expect listed.int_at("credentials.size") == 50 and listed.int_at("total") == 51
    expect fay.get("{project}/credentials?limit=200").int_at("credentials.size") == 51
    for query in ["limit=0", "limit=201", "offset=-1"] {
      expect fay.get("{project}/credentials?{query}").status() == 400
    }
  })
}
