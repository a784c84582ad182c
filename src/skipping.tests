// A snapshot may skip folders of other people's code.
import server/scenarios { Reply, TestClient, kill, start }
import ./scenes { dismiss, let_read, mark, send, set_baseline, set_up_team, standing, with_server }

// An accepted snapshot's `files`, `skipped` and `new`.
fn counts(reply: Reply) -> (Int, Int, Int) {
  expect reply.status() == 201
  (reply.int_at("files"), reply.int_at("skipped"), reply.int_at("credentials.new"))
}

// The file in which each credential was first found.
fn first_paths(member: TestClient, project: Str) -> List<Text> {
  total = member.get("{project}/credentials").int_at("total")
  List.filled_by(
    total,
    at => member.get("{project}/credentials/{at + 1}").text_at("history.0.path"),
  )
}

test "a skipped folder adds no credential, until a snapshot doesn't skip it" with scenarios {
  with_server(() => {
    (_, fay, project) = set_up_team()
    files = [("web/.env", "DB_PASSWORD=tulip7"), ("vendor/lib/.env", "API_TOKEN=changeme")]
    first = send(fay, project, files, skip: ["vendor"])
    expect counts(first) == (2, 1, 1)
    expect first_paths(fay, project) == ["web/.env"]

    kill()
    start([])
    expect fay.get("{project}/snapshots").json_at("snapshots.0") == first.body

    expect counts(send(fay, project, files)) == (2, 0, 1)
    expect first_paths(fay, project) == ["web/.env", "vendor/lib/.env"]
  })
}

test "a folder is matched from the top of the project, whole and in its exact case" with scenarios {
  with_server(() => {
    (_, fay, project) = set_up_team()
    files = [
      ("vendor/a.env", "DB_PASSWORD=tulip7"),
      ("vendors/a.env", "DB_PASSWORD=zebra9"),
      ("Vendor/a.env", "DB_PASSWORD=mango4"),
      ("web/vendor/a.env", "DB_PASSWORD=heron2"),
    ]
    expect counts(send(fay, project, files, skip: ["vendor"])) == (4, 1, 3)
    expect first_paths(fay, project) == ["vendors/a.env", "Vendor/a.env", "web/vendor/a.env"]
  })
}

test "folders may repeat, overlap or cover no file, and each file is counted once" with scenarios {
  with_server(() => {
    (_, fay, project) = set_up_team()
    files = [
      ("vendor/lib/a.js", `fetch('/x', {credentials: 'include'});`),
      ("vendor/b.txt", "q7Lr2Xv9Kd4Mn8Bz1Tc6Wy3H"),
      ("web/a.txt", "hello"),
    ]
    sent = send(fay, project, files, skip: ["vendor", "vendor/lib", "vendor", "docs"])
    expect counts(sent) == (3, 2, 0)
    expect first_paths(fay, project) == []
  })
}

test "a bad list of folders, or a bad path inside one, is refused and saves nothing"
    with scenarios {
  with_server(() => {
    (_, fay, project) = set_up_team()
    folders = List.filled_by(51, i => "vendor{i}")
    for skip in [`["."]`, `[""]`, `["/vendor"]`, `["vendor/"]`, `["a/../b"]`, `"vendor"`] {
      expect fay.post("{project}/snapshots", `{"files":[],"skip":` + skip + "\}").status() == 400
    }

    expect send(fay, project, [], skip: folders).status() == 400
    expect send(fay, project, [], skip: ["vendor", "."]).status() == 400
    twice = [("vendor/a.txt", ""), ("vendor/a.txt", "")]
    expect send(fay, project, twice, skip: ["vendor"]).status() == 400
    expect send(fay, project, [("vendor/../a.txt", "")], skip: ["vendor"]).status() == 400
    expect fay.get("{project}/snapshots").int_at("snapshots.size") == 0

    expect counts(fay.post("{project}/snapshots", `{"files":[],"skip":[]}`)) == (0, 0, 0)
    expect counts(fay.post("{project}/snapshots", `{"files":[],"skip":null}`)) == (0, 0, 0)
    expect counts(send(fay, project, [], skip: folders[..50])) == (0, 0, 0)
  })
}

test "a skipped file's secrets don't count toward the project's limit" with scenarios {
  with_server(() => {
    (_, fay, project) = set_up_team()
    content = List.filled_by(5_001, i => "API_TOKEN=tulip{10_000 + i}").join("\n")
    files = [("vendor/big.env", content[..])]
    expect send(fay, project, files).status() == 422
    expect counts(send(fay, project, files, skip: ["vendor"])) == (1, 1, 0)
  })
}

test "skipping its folder doesn't close a credential, or hide its return" with scenarios {
  with_server(() => {
    (_, fay, project) = set_up_team()
    files = [("vendor/.env", "PW=tulip7")]
    _ = send(fay, project, files)
    _ = mark(fay, "{project}/credentials/1", "revoke")
    expect counts(send(fay, project, files, skip: ["vendor"])) == (1, 1, 0)
    expect standing(fay, project) == ("open", "leftover")

    _ = send(fay, project, [("vendor/.env", "PW=")], skip: ["vendor"])
    expect standing(fay, project) == ("closed", "absent")
    _ = send(fay, project, files, skip: ["vendor"])
    expect standing(fay, project) == ("open", "returned")
  })
}

test "a new value's copy in a skipped folder lists that folder's readers" with scenarios {
  with_server(() => {
    (cleo, fay, project) = set_up_team()
    _ = let_read(cleo, project, "Bob", "vendor")
    files = [("vendor/run.sh", "login tulip7"), ("web/.env", "PW=tulip7")]
    expect counts(send(fay, project, files, skip: ["vendor"])) == (2, 1, 1)
    shown = fay.get("{project}/credentials/1")
    expect shown.int_at("file_count") == 2 and shown.text_at("exposed_to.0.contractor") == "Bob"
  })
}

test "a dismissal outlasts skipping its folder, but not a new copy there" with scenarios {
  with_server(() => {
    (_, fay, project) = set_up_team()
    sample = ("vendor/.env", "API_TOKEN=changeme")
    _ = send(fay, project, [sample])
    _ = dismiss(fay, "{project}/credentials/1", 1)
    _ = send(fay, project, [sample], skip: ["vendor"])
    _ = send(fay, project, [sample])
    expect standing(fay, project) == ("dismissed", "present")

    copied = send(fay, project, [sample, ("vendor/run.sh", "login changeme")], skip: ["vendor"])
    expect copied.int_at("credentials.lapsed") == 1
    expect standing(fay, project) == ("open", "present")
  })
}

test "moving the baseline lists the past readers of a folder that was skipped" with scenarios {
  with_server(() => {
    (cleo, fay, project) = set_up_team()
    _ = let_read(cleo, project, "Bob", "vendor")
    files = [("vendor/.env", "PW=tulip7")]
    _ = send(fay, project, files, skip: ["vendor"])
    _ = send(fay, project, files)
    expect fay.get("{project}/credentials/1").int_at("contractor_count") == 0
    _ = set_baseline(cleo, project, 2)
    expect fay.get("{project}/credentials/1").int_at("contractor_count") == 1
  })
}
