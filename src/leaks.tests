// Puts a secret into every text that the service takes, and looks for it in every response.
import server/scenarios { Reply, TestClient, anonymous, fill_in_path, served_routes }
import server/two_worlds
import ./scenes { add_project, dismiss, let_read, mark, send, set_up_team, sign_up, with_server }

test "no response shows a secret, even in text that was saved before it was known" with scenarios {
  with_server(() => {
    (cleo, fay) = (sign_up("cleo"), sign_up("fay-sunshine"))
    project = add_project(cleo, "The sunshine shop")
    _ = cleo.post("{project}/team", `{"name":"fay-sunshine"}`)
    _ = send(fay, project, [("sunshine/.env", "sunshine_pw=tulip7 # was moonlight")])
    expect fay.get("{project}/credentials/1").contains("sunshine")

    accepted = [
      send(fay, project, [("sunshine.sh", "PW=sunshine TOKEN=tulip7 ./run sunshine tulip7")]),
      mark(fay, "{project}/credentials/1", "revoke"),
      let_read(cleo, project, "Bob, who knew tulip7", "sunshine"),
      fay.get("{project}/grants"),
      fay.get("/projects"),
      fay.get(project),
      fay.get("{project}/snapshots"),
      fay.get("{project}/credentials"),
      fay.get("{project}/credentials/1"),
      fay.get("{project}/credentials/2"),
    ]
    refused = [
      send(fay, project, [("/sunshine", "PW=sunshine")]),
      send(fay, project, [], taken_on: "sunshine"),
      fay.post("{project}/snapshots", `{"files":[],"sunshine":1}`),
      fay.post("{project}/snapshots", `{"files":[{"path":"a","content":"","sunshine":1}]}`),
      fay.post("{project}/snapshots", `{"files":[],"sunshine":{"tulip7":1,"tulip7":2}}`),
      fay.post("{project}/snapshots", "PW=sunshine"),
      fay.get("{project}/credentials?status=sunshine"),
      fay.get("{project}/credentials/sunshine"),
    ]

    expect accepted.all(reply => reply.status() < 300)
      and refused.all(reply => 400 <= reply.status() < 500)
    for secret in ["sunshine", "tulip7", "moonlight"] {
      for reply in accepted { expect not reply.contains(secret) }
      for reply in refused { expect not reply.contains(secret) }
    }
  })
}

test "an excerpt doesn't show a password that nothing recognized" with scenarios {
  (line, password) = each(
    (`const password = isLive ? "moonlight" : "tulip7"`, "moonlight"),
    (`if "moonlight" == typed or "tulip7" == typed:`, "moonlight"),
    (`PASSWORDS = ["oldpassword", "tulip7"]`, "oldpassword"),
    ("echo cGFzcw== | login tulip7", "cGFzcw=="),
  )
  with_server(() => {
    (_, fay, project) = set_up_team()
    _ = send(fay, project, [(".env", "PW=tulip7"), ("app.py", line)])
    shown = fay.get("{project}/credentials/1")
    expect shown.int_at("file_count") == 2 and not shown.contains(password)
  })
}

test "a hint shows nothing of a short password that stands beside another" with scenarios {
  (path, content, total) = each(
    ("web/login.sh", `curl -d "client_secret=tulip7&password=4821" https://example.com`, 2),
    ("web/app.conf", `pw = isLive ? "moonlight" : "tulip7"`, 1),
  )
  with_server(() => {
    (_, fay, project) = set_up_team()
    _ = send(fay, project, [(path, content)])
    expect fay.get("{project}/credentials").int_at("total") == total
    for id in 1..=total {
      shown = fay.get("{project}/credentials/{id}")
      expect shown.text_at("hint") == "***"
      expect not shown.body.contains("tulip7") and not shown.body.contains("4821")
    }
  })
}

test "a doubled slash doesn't send a secret back in a redirect" with scenarios {
  with_server(() => {
    (_, fay, project) = set_up_team()
    _ = send(fay, project, [(".env", "PW=sunshine")])
    expect not fay.get("{project}//credentials?status=sunshine").contains("sunshine")
  })
}

// A project with `word` in every text that the service keeps, and then a snapshot that shows it to
// be a secret. Its other secrets are `key` and tulip7, and nothing recognizes moonlight.
fn fill_project(
  client: TestClient,
  freelancer: TestClient,
  project: Str,
  word: Str,
  key: Str,
) -> Reply {
  _ = let_read(client, project, "Bob {word}", word)
  _ = send(freelancer, project, [("{word}/.env", "{word}_pw=tulip7 # was moonlight")])
  for step in ["issue", "deploy", "revoke"] {
    _ = mark(freelancer, "{project}/credentials/1", step)
  }

  send(freelancer, project, [("{word}/{key}.sh", "PW={word} ./run {word} {key} tulip7")])
}

const long_key = "q7Zp2LmX9vRt4KbW8nYc"

// Each route that takes a body needs one here that it accepts, with a secret in each free text.
const bodies: List<Text> = [
  `{"name":"sam-sunshine","password":"sam-sunshine password"}`,
  `{"name":"ida-sunshine","password":"ida-sunshine password"}`,
  `{"password":"cleo password"}`,
  `{"name":"sam-sunshine"}`,
  `{"contractor":"Eve sunshine","folder":"sunshine","from":"2025-01-01","until":"2025-01-02"}`,
  `{"contractor":"Eve sunshine","folder":"sunshine","from":"2025-01-02","until":"2025-01-01"}`,
  `{"files":[{"path":"sunshine","content":"PW=sunshine"},{"path":"a","content":""}],"taken_on":"2027-03-01"}`,
  `{"files":[{"path":"sunshine","content":"PW=sunshine"}],"taken_on":"2020-01-01"}`,
  `{"files":[{"path":"sunshine","content":"PW=sunshine"}],"taken_on":"2999-01-01"}`,
  `{"files":[{"path":"sunshine/a","content":"PW=moonlight sunshine"}],"skip":["sunshine"]}`,
  `{"done":true}`,
  `{"snapshot":2}`,
  `{"kind":"harmless","reason":"sunshine is a sample","snapshot":2}`,
]

// The body cut short, and with a secret in place of each of its names and texts in turn.
fn spoiled(body: Str) -> List<Text> {
  pieces = body.split('"').map(piece => Text(piece))
  var variants: List<Text> = [
    body.trim_suffix("\}"),
    body.replace("\}", `,"sunshine":1,"sunshine":2}`),
  ]
  for at in 1..pieces.size by 2 {
    for text in ["sunshine", "/sunshine"] {
      var changed = copy pieces
      changed[at] = text
      variants.push(changed.join("\""))
    }
  }

  variants
}

// Spellings of a path that a server might correct, or complain of.
fn misspelled(path: Str) -> List<Text> {
  ["/{path}", "{path}/", "{path}//", "/.{path}", "/sunshine/..{path}", "{path}%2F", "{path}%ff"]
}

// Sends one route every id and every body on a new project, from each kind of caller.
fn replies_from(method: Str, pattern: Str) -> List<Reply> {
  (cleo, fay, sam) = (sign_up("cleo"), sign_up("fay-sunshine"), sign_up("sam-sunshine"))
  project = add_project(cleo, "The sunshine shop")
  fay_id = cleo.post("{project}/team", `{"name":"fay-sunshine"}`).text_at("id")
  expect fill_project(cleo, fay, project, "sunshine", long_key).int_at("credentials.new") == 2
  reason = "tulip7 isn't sunshine or {long_key}"
  expect dismiss(fay, "{project}/credentials/1", 2, reason: reason).status() == 200
  grant_id = cleo.get("{project}/grants").text_at("grants.0.id")

  ids: List<Text> = ["sunshine", "1", "2", "3", "revoke", fay_id, grant_id]
  paths = ["/projects/sunshine", project[..]].flat_map(
    prefix => fill_in_path(pattern.replace("/projects/:project", prefix), ids)
  )
  var replies = List<Reply>()
  for member in [anonymous(), sam, fay, cleo] {
    caller = member.with_header("x-request-id", "sunshine")
    for path in paths {
      for other_path in misspelled(path) {
        replies.push(caller.call(method, "{other_path}?sunshine", ""))
      }

      if method == "GET" {
        for name in ["sunshine", "status", "presence", "offset", "limit", "from"] {
          replies.push(caller.get("{path}?{name}=sunshine"))
        }
      } else {
        for body in bodies + bodies.flat_map(body => spoiled(body)) {
          replies.push(caller.call(method, path, body))
        }

        replies.push(caller.call(method, path, "sunshine=sunshine", :form))
      }
    }
  }

  replies
}

// This finds a new route by itself, and fails until one of the requests above works on it.
test "no route shows a secret, whether it accepts a request or refuses it" with scenarios {
  set_time_limit(5m)
  var routes = List<(Text, Text)>()
  with_server(() => routes = served_routes())
  expect routes.has(("GET", "/projects/:project/credentials/:id"))

  var never_accepted = List<Text>(), leaks = List<Text>()
  for (method, pattern) in routes {
    with_server(() => {
      replies = replies_from(method, pattern)
      if not replies.any(reply => reply.status() < 300) {
        never_accepted.push("{method} {pattern}")
      }

      for reply in replies {
        expect reply.status() < 500

        // Signing in repeats the name that was just sent, and knows of no project's secrets.
        is_sign_in = (pattern == "/join" or pattern == "/login") and reply.status() < 300
        body = if is_sign_in { reply.body.replace(reply.json_at("name"), "") } else { reply.body }
        rest = Reply { ..reply, body }
        if ["sunshine", "tulip7", "moonlight", long_key].any(secret => rest.contains(secret)) {
          leaks.push_unique("{method} {pattern}: {reply.status()} {reply.body}")
        }
      }
    })
  }

  expect leaks == []
  expect never_accepted == []
}

// A teammate can confirm a guess with these (README.md), so a scene sends them without one.
const guesses = [
  "POST /projects/:project/grants",
  "POST /projects/:project/snapshots",
  "PUT /projects/:project/credentials/:id/dismissal",
]

// This also catches what a search can't, such as a secret's hash, its length or its place in an
// order.
test "no reply to the team depends on a secret's value, beyond a long one's hint" with scenarios {
  set_time_limit(5m)
  two_worlds.run(with_server, except: guesses, worlds => {
    (cleo, fay, project) = set_up_team()

    // Someone has to be able to tell the worlds apart, and the word is no secret in her project.
    olga = sign_up("olga")
    _ = worlds.secretly_either(
      owner: olga,
      outsiders: [cleo, fay],
      () => {
        _ = add_project(olga, "sunshine")
        fill_project(cleo, fay, project, "sunshine", long_key)
      },
      () => {
        _ = add_project(olga, "waterfalls")
        fill_project(cleo, fay, project, "waterfalls", "Hd3Jk8Ws5Qe1Bn6Tz0Xu8nYc")
      },
    )
    expect fay.get("{project}/credentials").int_at("total") == 3
    expect let_read(cleo, project, "Eve", ".").status() == 201
    expect send(fay, project, [("run.sh", "login tulip7")]).status() == 201
    worlds.also_get([1, 2, 3].map(id => "{project}/credentials/{id}"))
  })
}

fn add_dismissed(member: TestClient, project: Str, value: Str) -> Reply {
  _ = send(member, project, [(".env", "PW={value}")])
  dismiss(member, "{project}/credentials/1", 1, reason: "{value} is a sample")
}

test "no reply depends on a dismissed value, which its reason quotes" with scenarios {
  set_time_limit(120s)
  two_worlds.run(with_server, except: guesses, worlds => {
    (cleo, fay, project) = set_up_team()
    olga = sign_up("olga")
    _ = worlds.secretly_either(
      owner: olga,
      outsiders: [cleo],
      () => {
        _ = add_project(olga, "sunshine")
        add_dismissed(fay, project, "sunshine")
      },
      () => {
        _ = add_project(olga, "waterfalls")
        add_dismissed(fay, project, "waterfalls")
      },
    )
    expect cleo.get("{project}/credentials/1").text_at("status") == "dismissed"
    expect mark(cleo, "{project}/credentials/1", "revoke").status() == 200
  })
}

test "nobody outside its team can tell that a project exists" with scenarios {
  set_time_limit(120s)
  two_worlds.run(with_server, worlds => {
    (cleo, sam) = (sign_up("cleo"), sign_up("sam"))

    // Sam's own project shares one secret with hers, and is named after another.
    _ = send(sam, add_project(sam, "sunshine"), [(".env", "PW=tulip7")])
    hidden = worlds.secretly(owner: cleo, outsiders: [sam, anonymous()], () => {
      made = cleo.post("/projects", `{"name":"Shop"}`)
      _ = fill_project(cleo, cleo, "/projects/{made.text_at("id")}", "sunshine", long_key)
      made
    })

    cleo_id = cleo.get(add_project(cleo)).text_at("team.0.id")
    expect sam.delete("/projects/{hidden.text_at("id")}/team/{cleo_id}").status() == 404
    expect anonymous().delete("/projects/{hidden.text_at("id")}/team/{cleo_id}").status() == 401
  })
}
