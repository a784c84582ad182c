// A request that repeats an idempotency key never says that an open credential needs no more work.
import server/scenarios { kill, start }
import ./scenes { dismiss, mark, send, set_up_team, with_server }

test "a repeated revocation doesn't say that a returned password is closed" with scenarios {
  with_server(() => {
    (_, fay, project) = set_up_team()
    first = "{project}/credentials/1"
    _ = send(fay, project, [(".env", "DB_PASSWORD=tulip7")])
    _ = send(fay, project, [])
    earlier = fay.with_header("idempotency-key", "a")
    expect mark(earlier, first, "revoke").text_at("status") == "closed"

    _ = send(fay, project, [(".env", "DB_PASSWORD=tulip7")])
    for _ in 0..2 {
      repeat = mark(earlier, first, "revoke")
      expect repeat.status() == 409 and repeat.text_at("error") == "already_done"
      kill()
      start([])
    }

    shown = fay.get(first)
    expect shown.text_at("status") == "open" and shown.text_at("presence") == "returned"
    expect shown.json_at("revoked") == "false"
    for _ in 0..2 {
      renewed = mark(fay.with_header("idempotency-key", "b"), first, "revoke")
      expect renewed.status() == 200 and renewed.text_at("status") == "open"
    }
  })
}

test "a repeat gets its first reply only if that said open, and never changes anything"
    with scenarios {
  (step, done) = (each("issue", "deploy", "revoke"), each(true, false))
  before = each("present", "absent", "dismissed", "closed")
  with_server(() => {
    (_, fay, project) = set_up_team()
    (first, repeater) = ("{project}/credentials/1", fay.with_header("idempotency-key", "a"))
    _ = send(fay, project, [(".env", "PW=tulip7")])
    if before == "dismissed" { _ = dismiss(fay, first, 1) }
    if before == "closed" { _ = mark(fay, first, "revoke") }
    if before is "absent" | "closed" { _ = send(fay, project, []) }
    reply = mark(repeater, first, step, done)

    _ = send(fay, project, [("run.sh", "login tulip7")])
    shown = fay.get(first)
    repeat = mark(repeater, first, step, done)
    if reply.text_at("status") == "open" {
      expect repeat.status() == 200 and repeat.body == reply.body
    } else {
      expect repeat.status() == 409 and repeat.text_at("error") == "already_done"
    }

    expect shown.text_at("status") == "open" and fay.get(first).body == shown.body
  })
}
