// Secrets that are plainly named, though not as NAME=value on one line.
import server/scenarios
import ./scenes { send, set_up_team, with_server }

// Expects a file to give one credential, which is also found in a script and is never shown.
fn expect_listed(path: Str, content: Str) {
  with_server(() => {
    (_, fay, project) = set_up_team()
    sent = send(fay, project, [("ops/run.sh", "connect tulip7"), (path, content)])
    (listed, shown) = (fay.get("{project}/credentials"), fay.get("{project}/credentials/1"))
    expect listed.int_at("total") == 1 and shown.int_at("file_count") == 2
    for reply in [sent, listed, shown] { expect not reply.contains("tulip7") }
  })
}

test "a password in CDATA is listed" with scenarios {
  expect_listed("app.xml", "<password><![CDATA[tulip7]]></password>")
}

test "a password on the line below its name is listed" with scenarios {
  (path, content) = each(
    ("app.yml", "password:\n  tulip7"),
    ("app.yml", "password:\n  \"tulip7\""),
    ("app.xml", "<password>\n  tulip7\n</password>"),
  )
  expect_listed(path, content)
}
