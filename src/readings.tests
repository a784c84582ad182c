// However a secret is written, the register tracks that secret, and nothing more or less.
import server/scenarios
import ./scenes { dismiss, let_read, mark, send, set_up_team, with_server }

// Expects a file to give one credential, which is masked, and which a script's copy keeps open.
fn expect_tracked(path: Str, content: Str, password: Str) {
  with_server(() => {
    (cleo, fay, project) = set_up_team()
    (first, script) = ("{project}/credentials/1", "./login app {password}")
    _ = let_read(cleo, project, "Bob", "ops", "2024-01-01", "2024-06-30")
    _ = send(fay, project, [(path, content), ("ops/run.sh", script)])
    listed = fay.get("{project}/credentials")
    expect listed.int_at("total") == 1 and listed.text_at("credentials.0.hint") == "***"
    expect listed.int_at("credentials.0.file_count") == 2
    expect fay.get(first).text_at("exposed_to.0.contractor") == "Bob"

    _ = dismiss(fay, first, 1, reason: "It is {password}")
    expect fay.get(first).text_at("dismissal.reason") == "It is ***"

    expect fay.delete("{first}/dismissal").status() == 204
    _ = mark(fay, first, "revoke")
    _ = send(fay, project, [("ops/run.sh", script)])
    shown = fay.get(first)
    expect shown.text_at("status") == "open" and shown.text_at("presence") == "leftover"
  })
}

test "a password in a URL, a connection string or a command stays open" with scenarios {
  (path, content) = each(
    ("web/login.sh", `curl -d "password=tulip7&user=app" https://example.com`),
    (
      "web/context.xml",
      `<Resource url="jdbc:mysql://db/shop?user=app&amp;password=tulip7&amp;useSSL=false"/>`,
    ),
    ("web/backup.sh", "cd /app;PGPASSWORD=tulip7 pg_dump shop"),
    ("web/backup.sh", "PGPASSWORD=tulip7;psql -h db"),
    ("web/backup.sh", "PGPASSWORD=tulip7 pg_dump shop"),
    ("web/deploy.sh", `helm install --set "db.password=tulip7,db.user=bob"`),
    ("web/.env", "CONN=Server=db;User=sa;Password=tulip7 # live"),
    ("web/.env", "MAIL=smtp://app:tulip7@mail.example.com:587?from=shop@example.com"),
    ("web/db.js", "connect(`Server=db;Password=tulip7`);"),
    ("web/Db.cs", `var c = "Uid=bob;Pwd={tulip7};";`),
    ("web/app.properties", "url=jdbc:sqlserver://db:1433;password=tulip7;user=app@srv"),
    ("web/app.yml", `db: {password: tulip7, user: bob}`),
  )
  expect_tracked(path, content, "tulip7")
}

test "a password with punctuation or spaces stays open" with scenarios {
  (path, lead, password, tail) = each(
    (
      "web/app.properties",
      "url=jdbc:sqlserver://db:1433;databaseName=shop;user=sa;password=",
      "Shop@123",
      "",
    ),
    ("web/.env", "DB_PASSWORD=", "Smith&Sons1", ""),
    ("web/.env", `DB_PASSWORD="`, "tulip7&user=app", `"`),
    ("web/.env", "DATABASE_URL=postgres://app:", "Shop@123", "@db/shop"),
    ("web/app.json", `{"Db":"Server=db;Password=`, "Blue Horse 42", `;"}`),
  )
  expect_tracked(path, "{lead}{password}{tail}", password)
}

test "a password that stopped short is listed whole once it's sent in quotes" with scenarios {
  with_server(() => {
    (_, fay, project) = set_up_team()
    files = [(".env", "PW=blue horse"), ("run.sh", "login blue"), ("b.env", `PW="blue horse"`)]
    _ = send(fay, project, files[..2])
    listed = fay.get("{project}/credentials")
    expect listed.int_at("total") == 1 and listed.int_at("credentials.0.file_count") == 2

    expect send(fay, project, files).int_at("credentials.new") == 1
    expect [1, 2].map(id => fay.get("{project}/credentials/{id}").int_at("file_count")) == [3, 2]
  })
}

test "a hint shows nothing of a short password that stands beside another" with scenarios {
  (path, content, total) = each(
    ("web/login.sh", `curl -d "client_secret=tulip7&password=4821" https://example.com`, 2),
    ("web/app.conf", `pw = isLive ? "moonlight" : "tulip7"`, 1),
  )
  with_server(() => {
    (_, fay, project) = set_up_team()
    _ = send(fay, project, [(path, content)])
    expect fay.get("{project}/credentials").int_at("total") == total
    for id in 1..=total {
      shown = fay.get("{project}/credentials/{id}")
      expect shown.text_at("hint") == "***"
      expect not shown.body.contains("tulip7") and not shown.body.contains("4821")
    }
  })
}

// Expects the second file's secret to stay open, though the first one's was revoked.
fn expect_kept_apart(name: Str, first: Str, second: Str) {
  with_server(() => {
    (_, fay, project) = set_up_team()
    (in_web, in_ops) = ("web/{name}", "ops/{name}")
    _ = send(fay, project, [(in_web, first)])
    _ = mark(fay, "{project}/credentials/1", "revoke")
    expect send(fay, project, [(in_web, first), (in_ops, second)]).int_at("credentials.new") == 1

    _ = send(fay, project, [])
    expect fay.get("{project}/credentials/1").text_at("status") == "closed"
    other = fay.get("{project}/credentials/2")
    expect other.text_at("status") == "open" and other.json_at("revoked") == "false"
  })
}

test "revoking a password doesn't close another that's written alike" with scenarios {
  (name, shape, first, second) = each(
    ("app.properties", "db.password=VALUE", "Blue Horse 42", "Blue Tiger 77"),
    ("init.sql", "UPDATE user SET password=PASSWORD('VALUE');", "tulip7", "zebra9"),
    (".env", "AUTH_TOKEN=Bearer VALUE", "tulip7", "zebra9"),
    ("app.json", `{"Db":"Server=db; Password=VALUE;"}`, "Smith&Sons1", "Smith&Co2024"),
    ("app.service", "Environment=DB_PASSWORD=VALUE", "Shop,2023", "Shop,2024"),
    ("Db.cs", `var c = "Server=db; User Id=sa; Password=VALUE;";`, "tulip7", "zebra9"),
  )
  if each(true, false) {
    expect_kept_apart(name, shape.replace("VALUE", first), shape.replace("VALUE", second))
  } else {
    expect_tracked("web/{name}", shape.replace("VALUE", first), first)
  }
}

test "a dismissed sample doesn't hide the token that replaces it" with scenarios {
  with_server(() => {
    (_, fay, project) = set_up_team()
    _ = send(fay, project, [(".env", "AUTH_TOKEN=Bearer changeme")])
    expect dismiss(fay, "{project}/credentials/1", 1).text_at("status") == "dismissed"
    expect send(fay, project, [(".env", "AUTH_TOKEN=Bearer tulip7")]).int_at("credentials.new") == 1
    expect fay.get("{project}/credentials/2").text_at("status") == "open"
  })
}

// These were made for this test, by `openssl ecparam -name prime256v1 -genkey -param_enc explicit`.
test "revoking a key doesn't close another that has the same parameters" with scenarios {
  first = """
    [REDACTED]
    """
  second = """
    [REDACTED]
    """
  expect_kept_apart("key.pem", first, second)
}
