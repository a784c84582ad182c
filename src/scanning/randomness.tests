import random

fn values_in(line: Str) -> List<Text> { secrets_in(line).map(span => span.text(line).utf8_lossy()) }

test "a random value is found with no name to go by" {
  value = each(
    "q7Zp2LmX9vRt4KbW8nYc",
    "9f86d081884c7d659a2feaa0c55ad015",
    "u8/Jd2+kQ0xVb7Lm3Zr9Tw==",
    "AKIAIOSFODNN7EXAMPLE",
    "eyJhbGciOiJub25lIn0.eyJzdWIiOiJhbm4ifQ.c2lnbmVk",
  )
  expect values_in("./deploy {value} now") == [value]
  expect values_in("# The old one was {value}.") == [value]
}

expect values_in("https://hooks.example.com/T01/q7Zp2LmX9vRt4KbW8nYc") == ["q7Zp2LmX9vRt4KbW8nYc"]

test "names, paths, ids and digests aren't secrets" {
  line = each(
    "AbstractSingletonProxyFactoryBean",
    "org.springframework.security.oauth2.OAuth2ClientContext",
    "/usr/lib/x86_64-linux-gnu/libssl.so.1.1",
    "ECDHE-RSA-AES256-GCM-SHA384",
    "id: 123e4567-e89b-12d3-a456-426614174000",
    "a1a1a1a1a1a1a1a1a1a1a1a1a1a1a1a1",
    "image: app@sha256:9f86d081884c7d659a2feaa0c55ad015",
    `"sha512-u8/Jd2+kQ0xVb7Lm3Zr9Tw=="`,
    "ssh-rsa q7Zp2LmX9vRt4KbW8nYc ann@laptop",
  )
  expect values_in(line).is_empty()
}

test "at least 95 in 100 random keys of 32 characters are found whole" {
  lower = "0123456789abcdefghijklmnopqrstuvwxyz"
  alphabet = each(
    "0123456789abcdef",
    "{lower}ABCDEFGHIJKLMNOPQRSTUVWXYZ",
    "{lower}ABCDEFGHIJKLMNOPQRSTUVWXYZ+/",
  )
  var rng = random.new(1), found = 0
  for _ in 0..1000 {
    key = List.filled_by(32, _ => alphabet[rng.below(alphabet.size)]).utf8_lossy()
    if values_in(key) == [key] { found += 1 }
  }

  expect found >= 950
}
