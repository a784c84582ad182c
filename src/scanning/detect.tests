import ./samples { found_in }

test "a file's secrets are found on each line, whatever ends it" {
  content = "\u{feff}PASSWORD=tulip;7\r\nHOST=db\n./deploy q7Zp2LmX9vRt4KbW8nYc"
  expect found_in(content) == [("tulip;7", :context), ("q7Zp2LmX9vRt4KbW8nYc", :randomness)]
}

expect found_in("password = supplied", "db.py").is_empty()
expect found_in("db:5432:shop:app:tulip7\r\n", "home/.pgpass") == [("tulip7", :context)]

fn pem(label: Str, line_break: Str) -> Text {
  lines = ["A", "B", "C"].map(letter => "{letter}q7Zp2LmX9vRt4KbW8nYcu8/Jd2+kQ0xVb7Lm3Zr9")
  "-----BEGIN {label}-----{line_break}{lines.join(line_break)}{line_break}-----END {label}-----"
}

test "a private key is one value however it's laid out, and a certificate is none" {
  line_break = each("\n", "\r\n", "\n    ", `\n`)
  expect found_in("private_key: \"{pem("RSA PRIVATE KEY", line_break)}\"")
    == [("Bq7Zp2LmX9vRt4KbW8nYcu8/Jd2+kQ0xVb7Lm3Zr9", :private_key)]
  expect found_in(pem("CERTIFICATE", line_break)).is_empty()
}
