fn found_in(content: Str, path: Str = "settings") -> List<(Text, Reason)> {
  findings_in(path, content).map(found => (found.span.text(content).utf8_lossy(), found.reason))
}

test "a file's secrets are found on each line, whatever ends it" {
  content = "\u{feff}PASSWORD=tulip;7\r\nHOST=db\n./deploy q7Zp2LmX9vRt4KbW8nYc"
  expect found_in(content) == [("tulip;7", :context), ("q7Zp2LmX9vRt4KbW8nYc", :randomness)]
}

expect found_in("password = supplied", "db.py").is_empty()
expect found_in("db:5432:shop:app:tulip7\r\n", "home/.pgpass") == [("tulip7", :context)]

test "a value may be on the line below its name" {
  expect found_in(each("- name: DB_PASSWORD\n  value: \"tulip7\"", "password: |\n  tulip7"))
    == [("tulip7", :context)]
  expect found_in(each("- name: DB_HOST\n  value: tulip7", "- name: TOKEN\n  value: $TOKEN"))
    .is_empty()
}

fn pem(label: Str, line_break: Str) -> Text {
  lines = ["A", "B", "C"].map(letter => "{letter}q7Zp2LmX9vRt4KbW8nYcu8/Jd2+kQ0xVb7Lm3Zr9")
  "-----BEGIN {label}-----{line_break}{lines.join(line_break)}{line_break}-----END {label}-----"
}

test "a private key is one value however it's laid out, and a certificate is none" {
  line_break = each("\n", "\r\n", "\n    ", `\n`)
  expect found_in("private_key: \"{pem("RSA PRIVATE KEY", line_break)}\"")
    == [("Bq7Zp2LmX9vRt4KbW8nYcu8/Jd2+kQ0xVb7Lm3Zr9", :private_key)]
  expect found_in(pem("CERTIFICATE", line_break)).is_empty()
}

// Ways to write a password, each with what may follow it directly in that kind of text.
const contexts: List<(List<Text>, List<Text>)> = [
  (
    [
      "mysqldump shop -p", "redis-cli -a ", "curl -u app:", "login --password ",
      "login --password=", "docker run -e PW=", "run TOKEN=",
    ],
    [
      "|gzip",
      ">out",
      ">>out",
      "<in",
      ";ls",
      "&",
      "&&ls",
      "||ls",
      ")",
      "`",
      "\\\n  shop",
      `\nls`,
      `\r\nls`,
      `\"`,
    ],
  ),
  (["  --password="], ["|gzip", ">out", "\\\n  shop"]),
  (
    ["PW=", "export PW=", "ENV PW=", "Password=", "Password = "],
    [
      ";", ";export PW", "&&ls", ";User Id=sa", "; User = sa", ",USER=app", "&user=app",
      "\\\n  A=b",
    ],
  ),
  (
    [`printf "PW=`, `"A=b\nPW=`, `"Server=db;Password=`],
    [`"`, `\nUSER=app"`, `\r\n"`, `\""`, `;A=b"`],
  ),
  (["password: ", "password: &db ", "password: !!str ", "password = "], [" # old", " // old"]),
  (["env: [PW=", "\{password: "], [", a", "]", "\}"]),
]

// A value with anything more or less would be looked for in vain, or confused with another.
test "a password is picked out exactly, however it's written and whatever follows it" (
  picks: [u8; 4],
) {
  parts = ["a", "n", "Z", "7", "_", "-", ".", "!", "+", "é"]
  password = "t{picks.map(pick => parts[Int(pick) % parts.size]).join("")}"
  var wrong = List<Text>()
  for (leads, tails) in contexts {
    for lead in leads {
      for tail in tails + ["", " ", "\n", "\r\n", "\rhost: db"] {
        content = "{lead}{password}{tail}"
        if found_in(content) != [(copy password, :context)] { wrong.push(content) }
      }
    }
  }

  expect wrong == []
}
