import tasks
import server/scenarios { checkpoint, count_writes_containing, kill, start, stored_rows }
import ./scenes { set_up_team, send, with_server }

test "each snapshot is checked for new, leftover and returning values" with scenarios {
  with_server(() => {
    (cleo, fay, project) = set_up_team()
    first = send(fay, project, [(".env", "PW=tulip7\nTOKEN=daisy8"), ("run.sh", "login tulip7")])
    expect first.json_at("credentials")
      == `{"new":2,"present":2,"leftover":0,"returned":0,"absent":0,"lapsed":0}`

    kill()
    start([])
    second = send(fay, project, [(".env", "PW=poppy9"), ("run.sh", "login tulip7")])
    expect second.json_at("credentials")
      == `{"new":1,"present":1,"leftover":1,"returned":0,"absent":1,"lapsed":0}`
    third = send(fay, project, [("notes", "daisy8")])
    expect third.json_at("credentials")
      == `{"new":0,"present":0,"leftover":0,"returned":1,"absent":2,"lapsed":0}`
    expect cleo.get("{project}/snapshots").json_at("snapshots.2") == third.body
  })
}

test "a snapshot with a bad date or path is refused" with scenarios {
  with_server(() => {
    (_, fay, project) = set_up_team()
    expect send(fay, project, [], "2026-05-01").status() == 201
    expect send(fay, project, [], "2026-04-30").status() == 409
    expect send(fay, project, [], "2027-03-02").status() == 400
    expect send(fay, project, [("a/../b", "")]).status() == 400
    expect send(fay, project, [("a", ""), ("a", "")]).status() == 400
    expect send(fay, project, [], "2026-05-01").int_at("number") == 2
  })
}

test "a value is never logged, or saved unencrypted" with scenarios {
  with_server(() => {
    (_, fay, project) = set_up_team()
    since = checkpoint()
    expect send(fay, project, [("shop.env", "PW=tulip7")]).status() == 201
    expect count_writes_containing("shop.env") > 0 and count_writes_containing("tulip7") == 0
    expect since.places_reached("tulip7").is_empty()
  })
}

test "whatever fails or overlaps, a snapshot is saved whole or not at all" with scenarios {
  with_server(() => {
    (_, fay, project) = set_up_team()
    replies = simulate(() => tasks.map_index(2, i => send(fay, project, [(".env", "PW=tulip{i}")])))
    saved = fay.get("{project}/snapshots").int_at("snapshots.size")
    expect saved >= replies.count(reply => reply.end is :status(201))
    expect stored_rows("credentials").size == saved

    last = send(fay, project, [(".env", "PW=tulip0\nPW=tulip1")])
    expect last.int_at("credentials.new") == 2 - saved
  })
}

test "past copies count toward a project's limit, and a refused snapshot saves nothing"
    with scenarios {
  set_time_limit(120s)
  with_server(() => {
    (_, fay, project) = set_up_team()
    _ = send(fay, project, [("a.env", "PW=tulip7\n".repeat(19_999))])
    refused = send(fay, project, [("b.env", "PW=zebra9\nPW=zebra9")])
    expect refused.status() == 422 and refused.text_at("error") == "too_many_secrets"
    expect fay.get("{project}/snapshots").int_at("snapshots.size") == 1
    listed = fay.get("{project}/credentials")
    expect listed.int_at("total") == 1 and listed.text_at("credentials.0.presence") == "present"

    accepted = send(fay, project, [("b.env", "PW=zebra9")])
    expect accepted.status() == 201 and accepted.int_at("number") == 2
    expect accepted.int_at("credentials.new") == 1
  })
}
