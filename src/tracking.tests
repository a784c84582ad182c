// However a secret and its copies are written, the register tracks that secret, and nothing more or
// less.
import server/scenarios { TestClient }
import ./scenes { dismiss, let_read, mark, send, set_up_team, standing, with_server }

// Returns a freelancer, and the path of a project that has had one snapshot, of these files. Bob
// could once read its folder `ops`.
fn set_up_with(files: [(Str, Str)], secret: Str) -> (TestClient, Text) {
  (cleo, fay, project) = set_up_team()
  _ = let_read(cleo, project, "Bob", "ops", "2024-01-01", "2024-06-30")
  expect not send(fay, project, files).contains(secret)
  (fay, project)
}

// The same with one file, whose secret she has confirmed revoked.
fn set_up_revoked(path: Str, content: Str, secret: Str) -> (TestClient, Text) {
  (fay, project) = set_up_with([(path, content)], secret)
  expect not mark(fay, "{project}/credentials/1", "revoke").contains(secret)
  expect fay.get("{project}/credentials/1").json_at("revoked") == "true"
  (fay, project)
}

// Expects a file to give one credential, which is masked, and which a script's copy keeps open.
fn expect_tracked(path: Str, content: Str, password: Str, command: Str = "./login app VALUE") {
  script = command.replace("VALUE", password)
  files = [(path, content), ("ops/run.sh", script[..])]
  in_either_order = if each(true, false) { files.reversed() } else { copy files[..] }
  with_server(() => {
    (fay, project) = set_up_with(in_either_order, password)
    first = "{project}/credentials/1"
    (listed, shown) = (fay.get("{project}/credentials"), fay.get(first))
    expect listed.int_at("total") == 1 and listed.text_at("credentials.0.hint") == "***"
    expect listed.int_at("credentials.0.file_count") == 2 and shown.int_at("file_count") == 2
    expect shown.int_at("contractor_count") == 1
    expect shown.text_at("exposed_to.0.contractor") == "Bob"
    expect not listed.contains(password) and not shown.contains(password)

    _ = dismiss(fay, first, 1, reason: "It is {password}")
    expect fay.get(first).text_at("dismissal.reason") == "It is ***"

    expect fay.delete("{first}/dismissal").status() == 204
    _ = mark(fay, first, "revoke")
    _ = send(fay, project, files[1..])
    expect standing(fay, project) == ("open", "leftover")
  })
}

test "a password in CDATA, or on the line below its name, stays open" with scenarios {
  (path, content) = each(
    ("app.xml", "<password><![CDATA[tulip7]]></password>"),
    ("app.yml", "password:\n  tulip7"),
    ("app.yml", "password:\n  \"tulip7\""),
    ("app.xml", "<password>\n  tulip7\n</password>"),
  )
  expect_tracked(path, content, "tulip7")
}

test "a password in a URL, a connection string or a command stays open" with scenarios {
  (path, content) = each(
    ("web/login.sh", `curl -d "password=tulip7&user=app" https://example.com`),
    (
      "web/context.xml",
      `<Resource url="jdbc:mysql://db/shop?user=app&amp;password=tulip7&amp;useSSL=false"/>`,
    ),
    ("web/backup.sh", "cd /app;PGPASSWORD=tulip7 pg_dump shop"),
    ("web/backup.sh", "PGPASSWORD=tulip7;psql -h db"),
    ("web/backup.sh", "PGPASSWORD=tulip7 pg_dump shop"),
    ("web/deploy.sh", `helm install --set "db.password=tulip7,db.user=bob"`),
    ("web/.env", "CONN=Server=db;User=sa;Password=tulip7 # live"),
    ("web/.env", "MAIL=smtp://app:tulip7@mail.example.com:587?from=shop@example.com"),
    ("web/db.js", "connect(`Server=db;Password=tulip7`);"),
    ("web/Db.cs", `var c = "Uid=bob;Pwd={tulip7};";`),
    ("web/app.properties", "url=jdbc:sqlserver://db:1433;password=tulip7;user=app@srv"),
    ("web/app.yml", `db: {password: tulip7, user: bob}`),
  )
  expect_tracked(path, content, "tulip7")
}

test "a password with punctuation or spaces stays open" with scenarios {
  (path, lead, password, tail) = each(
    (
      "web/app.properties",
      "url=jdbc:sqlserver://db:1433;databaseName=shop;user=sa;password=",
      "Shop@123",
      "",
    ),
    ("web/.env", "DB_PASSWORD=", "Smith&Sons1", ""),
    ("web/.env", `DB_PASSWORD="`, "tulip7&user=app", `"`),
    ("web/.env", "DATABASE_URL=postgres://app:", "Shop@123", "@db/shop"),
    ("web/app.json", `{"Db":"Server=db;Password=`, "Blue Horse 42", `;"}`),
  )
  expect_tracked(path, "{lead}{password}{tail}", password)
}

test "a password that's run together with what follows stays open" with scenarios {
  content = each(
    "mysqldump -u root shop -ptulip7|gzip",
    "mysqldump -u root shop -ptulip7>shop.sql",
    "DB_PASSWORD=tulip7;export DB_PASSWORD",
    "Password=tulip7;User Id=sa;Server=db",
    `printf "DB_PASSWORD=tulip7\nDB_USER=app\n" > .env`,
    "password: &db tulip7",
  )
  expect_tracked("web/setup", content, "tulip7")
}

test "a password that was first seen before a no-break space stays open" with scenarios {
  with_server(() => {
    (fay, project) = set_up_revoked("web/.env", "DB_PASSWORD=tulip7\u{a0}\n", "tulip7")
    _ = send(fay, project, [("ops/run.sh", "connect tulip7")])
    expect standing(fay, project) == ("open", "leftover")
    expect fay.get("{project}/credentials").int_at("total") == 1
  })
}

test "a password that stopped short is listed whole once it's sent in quotes" with scenarios {
  with_server(() => {
    files = [(".env", "PW=blue horse"), ("run.sh", "login blue"), ("b.env", `PW="blue horse"`)]
    (fay, project) = set_up_with(files[..2], "blue")
    listed = fay.get("{project}/credentials")
    expect listed.int_at("total") == 1 and listed.int_at("credentials.0.file_count") == 2

    expect send(fay, project, files).int_at("credentials.new") == 1
    expect [1, 2].map(id => fay.get("{project}/credentials/{id}").int_at("file_count")) == [3, 2]
  })
}

test "a random key is one credential, whatever led it where it was first seen" with scenarios {
  key = "q7Zp2LmX9vRt4KbW8nYc"
  first = each(
    "deploy -k{key}",
    "printf 'app\\n{key}'",
    "get ?next=key%3D{key}",
    "curl $HOST/hooks/{key}",
  )
  with_server(() => {
    (fay, project) = set_up_revoked("ops/run.sh", first, key)
    _ = send(fay, project, [("ops/run.sh", "deploy --key {key}")])
    expect standing(fay, project) == ("open", "leftover")
    listed = fay.get("{project}/credentials")
    expect listed.int_at("total") == 1 and listed.int_at("credentials.0.contractor_count") == 1
  })
}

test "a key that's named after a hash is listed, and a digest isn't" with scenarios {
  (lead, total) = each(
    ("HMAC_SHA256_KEY=", 1),
    ("MD5_KEY=", 1),
    ("hmacSha256Key: ", 1),
    ("ARCHIVE_SHA256=", 0),
    ("GPG_KEY_SHA256=", 0),
  )
  hex = "9f86d081884c7d659a2feaa0c55ad015a3bf4f1b2b0b822cd15d6c15b0f00a08"
  with_server(() => {
    (fay, project) = set_up_with([(".env", "{lead}{hex}")], hex)
    listed = fay.get("{project}/credentials")
    expect listed.int_at("total") == total and not listed.contains(hex)
    if total == 1 { expect listed.text_at("credentials.0.hint") == "***0a08" }
  })
}

// A short password that a script runs together with an option or an escape is still a copy.
test "a revoked password stays open while a script holds it" with scenarios {
  (script, line) = each(
    ("mysqldump -u root \\\n  -ptulip7 shop", 2),
    ("mariadb-dump -u root -ptulip7 shop", 1),
    ("$DUMP -uroot -ptulip7 shop", 1),
    ("7z a -ptulip7 backup.7z data", 1),
    (`printf 'root\ntulip7\n' | ./login`, 1),
    ("curl https://h/login?next=user%3Dbob%26pw%3Dtulip7", 1),
  )
  with_server(() => {
    (fay, project) = set_up_revoked("web/.env", "DB_PASSWORD=tulip7", "tulip7")
    sent = send(fay, project, [("ops/backup.sh", script)])
    expect standing(fay, project) == ("open", "leftover")

    (listed, shown) = (fay.get("{project}/credentials"), fay.get("{project}/credentials/1"))
    expect listed.int_at("total") == 1
    expect shown.text_at("history.1.path") == "ops/backup.sh"
    expect shown.int_at("history.1.copies.size") == 1
    expect shown.int_at("history.1.copies.0.line") == line
    expect shown.json_at("checklist.remove_from")
      == `[{"path":"web/.env","done":true},{"path":"ops/backup.sh","done":false}]`

    emptied = send(fay, project, [])
    expect standing(fay, project) == ("closed", "absent")
    relisted = fay.get("{project}/credentials")
    expect relisted.int_at("total") == 1
    for reply in [sent, listed, shown, emptied, relisted] { expect not reply.contains("tulip7") }
  })
}

test "a contractor who could read only the script is listed" with scenarios {
  expect_tracked("web/.env", "DB_PASSWORD=tulip7", "tulip7", "mariadb-dump -u root -pVALUE shop")
}

test "a closed password reopens when a script brings it back" with scenarios {
  with_server(() => {
    (fay, project) = set_up_revoked("web/.env", "DB_PASSWORD=tulip7", "tulip7")
    _ = send(fay, project, [])
    expect standing(fay, project) == ("closed", "absent")
    _ = send(fay, project, [("ops/backup.sh", "7z a -ptulip7 backup.7z data")])
    expect standing(fay, project) == ("open", "returned")
    expect fay.get("{project}/credentials/1").json_at("revoked") == "false"
  })
}

test "a longer word doesn't keep a short password open" with scenarios {
  with_server(() => {
    (fay, project) = set_up_revoked("web/.env", "DB_PASSWORD=test", "test")
    script = "image: app:latest\nrun -latest\nrun --atest\nrun my-atest\nrun -ptests"
    _ = send(fay, project, [("ops/run.sh", script)])
    expect standing(fay, project) == ("closed", "absent")
  })
}

test "an option or an escape doesn't make a longer word" with scenarios {
  script = each("-ptest", `run "-ptest"`, "a%3dtest")
  with_server(() => {
    (fay, project) = set_up_revoked("web/.env", "DB_PASSWORD=test", "test")
    _ = send(fay, project, [("ops/run.sh", script)])
    expect standing(fay, project) == ("open", "leftover")
  })
}

// Expects the second file's secret to stay open, though the first one's was revoked.
fn expect_kept_apart(name: Str, first: Str, second: Str) {
  with_server(() => {
    (in_web, in_ops) = ("web/{name}", "ops/{name}")
    (fay, project) = set_up_revoked(in_web, first, first)
    expect send(fay, project, [(in_web, first), (in_ops, second)]).int_at("credentials.new") == 1

    _ = send(fay, project, [])
    expect fay.get("{project}/credentials/1").text_at("status") == "closed"
    other = fay.get("{project}/credentials/2")
    expect other.text_at("status") == "open" and other.json_at("revoked") == "false"
  })
}

test "revoking a password doesn't close another that's written alike" with scenarios {
  (name, shape, first, second) = each(
    ("app.properties", "db.password=VALUE", "Blue Horse 42", "Blue Tiger 77"),
    ("init.sql", "UPDATE user SET password=PASSWORD('VALUE');", "tulip7", "zebra9"),
    (".env", "AUTH_TOKEN=Bearer VALUE", "tulip7", "zebra9"),
    ("app.json", `{"Db":"Server=db; Password=VALUE;"}`, "Smith&Sons1", "Smith&Co2024"),
    ("app.service", "Environment=DB_PASSWORD=VALUE", "Shop,2023", "Shop,2024"),
    ("Db.cs", `var c = "Server=db; User Id=sa; Password=VALUE;";`, "tulip7", "zebra9"),
  )
  if each(true, false) {
    expect_kept_apart(name, shape.replace("VALUE", first), shape.replace("VALUE", second))
  } else {
    expect_tracked("web/{name}", shape.replace("VALUE", first), first)
  }
}

test "a dismissed sample doesn't hide the token that replaces it" with scenarios {
  with_server(() => {
    (fay, project) = set_up_with([(".env", "AUTH_TOKEN=Bearer changeme")], "changeme")
    expect dismiss(fay, "{project}/credentials/1", 1).text_at("status") == "dismissed"
    expect send(fay, project, [(".env", "AUTH_TOKEN=Bearer tulip7")]).int_at("credentials.new") == 1
    expect fay.get("{project}/credentials/2").text_at("status") == "open"
  })
}

// These were made for this test, by `openssl ecparam -name prime256v1 -genkey -param_enc explicit`.
test "revoking a key doesn't close another that has the same parameters" with scenarios {
  first = """
    [REDACTED]
    """
  second = """
    [REDACTED]
    """
  expect_kept_apart("key.pem", first, second)
}
