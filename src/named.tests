// Secrets that are plainly named, in CDATA, on the next line, or after a hash.
import server/scenarios
import ./scenes { send, set_up_team, with_server }

// Expects a file to give one credential, which is also found in a script and is never shown.
fn expect_listed(path: Str, content: Str) {
  with_server(() => {
    (_, fay, project) = set_up_team()
    sent = send(fay, project, [("ops/run.sh", "connect tulip7"), (path, content)])
    (listed, shown) = (fay.get("{project}/credentials"), fay.get("{project}/credentials/1"))
    expect listed.int_at("total") == 1 and shown.int_at("file_count") == 2
    for reply in [sent, listed, shown] { expect not reply.contains("tulip7") }
  })
}

test "a password in CDATA is listed" with scenarios {
  expect_listed("app.xml", "<password><![CDATA[tulip7]]></password>")
}

test "a password on the line below its name is listed" with scenarios {
  (path, content) = each(
    ("app.yml", "password:\n  tulip7"),
    ("app.yml", "password:\n  \"tulip7\""),
    ("app.xml", "<password>\n  tulip7\n</password>"),
  )
  expect_listed(path, content)
}

test "a key that's named after a hash is listed, and a digest isn't" with scenarios {
  (lead, total) = each(
    ("HMAC_SHA256_KEY=", 1),
    ("MD5_KEY=", 1),
    ("hmacSha256Key: ", 1),
    ("ARCHIVE_SHA256=", 0),
    ("GPG_KEY_SHA256=", 0),
  )
  hex = "9f86d081884c7d659a2feaa0c55ad015a3bf4f1b2b0b822cd15d6c15b0f00a08"
  with_server(() => {
    (_, fay, project) = set_up_team()
    _ = send(fay, project, [(".env", "{lead}{hex}")])
    listed = fay.get("{project}/credentials")
    expect listed.int_at("total") == total and not listed.contains(hex)
    if total == 1 { expect listed.text_at("credentials.0.hint") == "***0a08" }
  })
}
