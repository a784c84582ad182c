import json

fn knowing(values: [Str]) -> Secrets {
  var secrets = Secrets()
  for value in values { secrets.add(value) }
  secrets
}

expect knowing(["tulip7", "tulip", "tulip7"]).count() == 2
expect knowing(["tulip7", "daisy8", "tulip"]).beginning("tulip77") == [0, 2]
expect knowing(["tulip7"]).redact("old/tulip7/é/tulip7.env").text == "old/***/é/***.env"
expect json.encode(knowing(["tulip7"]).redact("a tulip7")) == `"a ***"`

test "overlapping values are hidden together" {
  expect knowing(["abcdef", "defghi"]).redact("<abcdefghi>").text == "<***>"
}

test "a mask never completes another secret" {
  expect knowing(["tulip7", "a***b"]).redact("atulip7b").text == "***"
}

test "a hint needs 20 characters, and shows at most 4 bytes" {
  secrets = knowing(["a".repeat(19), "é".repeat(19), "a".repeat(20), "é".repeat(20)])
  expect [0, 1, 2, 3].map(index => secrets.hint(index).text) == ["***", "***", "***aaaa", "***éé"]
}

test "a long password keeps its hint, though it has punctuation or is several plain words" {
  value =
    each("Blue Horse Battery Staple 42", "Smith&Sons,2023;Shop@123", "u8/Jd2+kQ0xVb7Lm3Zr9Tw==")
  expect knowing([value]).hint(0).text == "***{value.last_bytes(4)}"
}
