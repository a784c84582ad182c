// The client names a later snapshot as the baseline, since the first one lacked a folder.
import tasks
import server/scenarios { TestClient, kill, start }
import ./scenes { let_read, mark, send, set_baseline, set_up_team, sign_up, with_server }

// Bob left before the first of three snapshots, which lacks his folder.
fn set_up_late_folder() -> (TestClient, TestClient, Text) {
  (cleo, fay, project) = set_up_team()
  _ = let_read(cleo, project, "Bob", "ops", "2024-01-01", "2024-06-30")
  _ = send(fay, project, [("web/.env", "A=1")], "2026-12-01")
  _ = send(fay, project, [("web/.env", "A=1"), ("ops/.env", "DB_PASSWORD=tulip7")], "2026-12-02")
  _ = send(fay, project, [("web/.env", "A=1"), ("ops/.env", "DB_PASSWORD=zebra9")], "2026-12-03")
  (cleo, fay, project)
}

fn baseline(member: TestClient, project: Str) -> Int {
  member.get("{project}/snapshots").int_at("baseline")
}

// The contractors that a credential lists, who have one grant each.
fn listed(member: TestClient, project: Str, id: Int) -> List<Text> {
  shown = member.get("{project}/credentials/{id}")
  count = shown.int_at("contractor_count")
  expect shown.int_at("exposed_to.size") == count
  List.filled_by(count, at => shown.text_at("exposed_to.{at}.contractor"))
}

test "a later baseline lists those who had left, for the values up to it" with scenarios {
  with_server(() => {
    (cleo, fay, project) = set_up_late_folder()
    expect listed(fay, project, 1) == [] and listed(fay, project, 2) == []
    _ = set_baseline(cleo, project, 2)
    for _ in 0..2 {
      expect listed(fay, project, 1) == ["Bob"] and listed(fay, project, 2) == []
      expect fay.get("{project}/credentials?status=open&presence=absent").int_at("credentials.0.id")
        == 1
      expect fay.get("{project}/credentials?status=open&presence=present")
          .int_at("credentials.0.id")
        == 2
      kill()
      start([])
    }

    _ = let_read(cleo, project, "Ann", "ops", "2023-01-01", "2023-12-31")
    expect listed(fay, project, 1) == ["Bob", "Ann"] and listed(fay, project, 2) == []
    _ = set_baseline(cleo, project, 3)
    expect listed(fay, project, each(1, 2)) == ["Bob", "Ann"]
  })
}

test "the ranking follows the baseline, and the rest of the record doesn't" with scenarios {
  with_server(() => {
    (cleo, fay, project) = set_up_team()
    second = "{project}/credentials/2"
    _ = send(fay, project, [("web/.env", "PW=daisy8")], "2026-12-01")
    _ = send(fay, project, [("web/.env", "PW=daisy8"), ("ops/.env", "PW=tulip7")], "2026-12-02")
    _ = send(fay, project, [("web/.env", "PW=daisy8")], "2026-12-03")
    _ = let_read(cleo, project, "Bob", "ops", "2024-01-01", "2024-06-30")
    _ = let_read(cleo, project, "Eve", "ops", "2026-12-04", "2026-12-31")
    _ = mark(fay, second, "issue")
    before = fay.get(second)
    expect fay.get("{project}/credentials").int_at("credentials.0.id") == 1

    _ = set_baseline(cleo, project, 3)
    expect fay.get("{project}/credentials").int_at("credentials.0.id") == 2
    expect listed(fay, project, 2) == ["Bob"]
    for field in ["status", "presence", "checklist", "history"] {
      expect fay.get(second).json_at(field) == before.json_at(field)
    }
  })
}

test "only the client moves the baseline, and only forward to a snapshot" with scenarios {
  with_server(() => {
    (cleo, fay, project) = set_up_late_folder()
    expect baseline(fay, project) == 1
    for _ in 0..2 {
      moved = set_baseline(cleo, project, 2)
      expect moved.status() == 200 and moved.body == `{"snapshot":2}`
    }

    expect set_baseline(cleo, project, 1).status() == 409
    sam = sign_up("sam")
    for number in [-1, 0, 4, Int.max_value()] {
      expect set_baseline(cleo, project, number).status() == 400
    }

    for number in 0..=4 {
      expect set_baseline(fay, project, number).status() == 403
      expect set_baseline(sam, project, number).status() == 404
    }

    kill()
    start([])
    expect baseline(fay, project) == 2 and fay.get(project).text_at("name") == "Shop"
  })
}

test "a project with no snapshots has a baseline of 1, which can't be set yet" with scenarios {
  with_server(() => {
    (cleo, _, project) = set_up_team()
    expect baseline(cleo, project) == 1 and set_baseline(cleo, project, 1).status() == 400
  })
}

test "of two moves that overlap a snapshot, the higher one stays" with scenarios {
  with_server(() => {
    (cleo, fay, project) = set_up_late_folder()
    (lower, higher, sent) = simulate(
      only: [],
      () => tasks.all(
        () => set_baseline(cleo, project, 2),
        () => set_baseline(cleo, project, 3),
        () => send(fay, project, []),
      ),
    )
    expect lower.status() is 200 | 409 and higher.status() == 200 and sent.status() == 201
    expect baseline(fay, project) == 3
  })
}
