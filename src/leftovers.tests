// A short password that a script runs together with an option or an escape is still a copy.
import server/scenarios { TestClient }
import ./scenes { let_read, mark, send, set_up_team, standing, with_server }

// Returns a freelancer, and the path of a project whose one password she has confirmed revoked.
fn set_up_revoked(password: Str) -> (TestClient, Text) {
  (_, fay, project) = set_up_team()
  found = send(fay, project, [("web/.env", "DB_PASSWORD={password}")])
  revoked = mark(fay, "{project}/credentials/1", "revoke")
  expect fay.get("{project}/credentials/1").json_at("revoked") == "true"
  expect not found.contains(password) and not revoked.contains(password)
  (fay, project)
}

test "a revoked password stays open while a script holds it" with scenarios {
  (script, line) = each(
    ("mysqldump -u root \\\n  -ptulip7 shop", 2),
    ("mariadb-dump -u root -ptulip7 shop", 1),
    ("$DUMP -uroot -ptulip7 shop", 1),
    ("7z a -ptulip7 backup.7z data", 1),
    (`printf 'root\ntulip7\n' | ./login`, 1),
    ("curl https://h/login?next=user%3Dbob%26pw%3Dtulip7", 1),
  )
  with_server(() => {
    (fay, project) = set_up_revoked("tulip7")
    sent = send(fay, project, [("ops/backup.sh", script)])
    expect standing(fay, project) == ("open", "leftover")

    (listed, shown) = (fay.get("{project}/credentials"), fay.get("{project}/credentials/1"))
    expect listed.int_at("total") == 1
    expect shown.text_at("history.1.path") == "ops/backup.sh"
    expect shown.int_at("history.1.copies.size") == 1
    expect shown.int_at("history.1.copies.0.line") == line
    expect shown.json_at("checklist.remove_from")
      == `[{"path":"web/.env","done":true},{"path":"ops/backup.sh","done":false}]`

    emptied = send(fay, project, [])
    expect standing(fay, project) == ("closed", "absent")
    relisted = fay.get("{project}/credentials")
    expect relisted.int_at("total") == 1
    for reply in [sent, listed, shown, emptied, relisted] { expect not reply.contains("tulip7") }
  })
}

test "a contractor who could read only the script is listed" with scenarios {
  with_server(() => {
    (cleo, fay, project) = set_up_team()
    _ = let_read(cleo, project, "Bob", "ops", "2024-01-01", "2024-06-30")
    script = "mariadb-dump -u root -ptulip7 shop"
    _ = send(fay, project, [("web/.env", "DB_PASSWORD=tulip7"), ("ops/backup.sh", script)])
    expect fay.get("{project}/credentials").int_at("total") == 1
    shown = fay.get("{project}/credentials/1")
    expect shown.int_at("file_count") == 2 and shown.int_at("contractor_count") == 1
    expect shown.text_at("exposed_to.0.contractor") == "Bob"
  })
}

test "a closed password reopens when a script brings it back" with scenarios {
  with_server(() => {
    (fay, project) = set_up_revoked("tulip7")
    _ = send(fay, project, [])
    expect standing(fay, project) == ("closed", "absent")
    _ = send(fay, project, [("ops/backup.sh", "7z a -ptulip7 backup.7z data")])
    expect standing(fay, project) == ("open", "returned")
    expect fay.get("{project}/credentials/1").json_at("revoked") == "false"
  })
}

test "a longer word doesn't keep a short password open" with scenarios {
  with_server(() => {
    (fay, project) = set_up_revoked("test")
    script = "image: app:latest\nrun -latest\nrun --atest\nrun my-atest\nrun -ptests"
    _ = send(fay, project, [("ops/run.sh", script)])
    expect standing(fay, project) == ("closed", "absent")
  })
}

test "an option or an escape doesn't make a longer word" with scenarios {
  script = each("-ptest", `run "-ptest"`, "a%3dtest")
  with_server(() => {
    (fay, project) = set_up_revoked("test")
    _ = send(fay, project, [("ops/run.sh", script)])
    expect standing(fay, project) == ("open", "leftover")
  })
}

test "a password that was first seen run together with what follows stays open" with scenarios {
  first = each(
    "mysqldump -u root shop -ptulip7|gzip",
    "mysqldump -u root shop -ptulip7>shop.sql",
    "DB_PASSWORD=tulip7;export DB_PASSWORD",
    "Password=tulip7;User Id=sa;Server=db",
    `printf "DB_PASSWORD=tulip7\nDB_USER=app\n" > .env`,
    "password: &db tulip7",
  )
  with_server(() => {
    (_, fay, project) = set_up_team()
    _ = send(fay, project, [("ops/setup", first), ("ops/run.sh", "login tulip7")])
    _ = mark(fay, "{project}/credentials/1", "revoke")
    _ = send(fay, project, [("ops/run.sh", "login tulip7")])
    expect standing(fay, project) == ("open", "leftover")
  })
}

test "a random key is one credential, whatever led it where it was first seen" with scenarios {
  key = "q7Zp2LmX9vRt4KbW8nYc"
  first = each(
    "deploy -k{key}",
    "printf 'app\\n{key}'",
    "get ?next=key%3D{key}",
    "curl $HOST/hooks/{key}",
  )
  with_server(() => {
    (cleo, fay, project) = set_up_team()
    _ = let_read(cleo, project, "Bob", "ops")
    _ = send(fay, project, [("ops/run.sh", first)])
    _ = mark(fay, "{project}/credentials/1", "revoke")
    _ = send(fay, project, [("ops/run.sh", "deploy --key {key}")])
    expect standing(fay, project) == ("open", "leftover")
    listed = fay.get("{project}/credentials")
    expect listed.int_at("total") == 1 and listed.int_at("credentials.0.contractor_count") == 1
  })
}

test "a password that was first seen before a no-break space stays open" with scenarios {
  with_server(() => {
    (fay, project) = set_up_revoked("tulip7\u{a0}\n")
    _ = send(fay, project, [("ops/run.sh", "connect tulip7")])
    expect standing(fay, project) == ("open", "leftover")
    expect fay.get("{project}/credentials").int_at("total") == 1
  })
}
