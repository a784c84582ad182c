import random
import ./samples { picked }

fn values_in(line: Str) -> List<Text> { secrets_in(line).map(span => span.text(line).utf8_lossy()) }

test "a random value is found with no name to go by" {
  value = each(
    "q7Zp2LmX9vRt4KbW8nYc",
    "9f86d081884c7d659a2feaa0c55ad015",
    "u8/Jd2+kQ0xVb7Lm3Zr9Tw==",
    "AKIAIOSFODNN7EXAMPLE",
    "eyJhbGciOiJub25lIn0.eyJzdWIiOiJhbm4ifQ.c2lnbmVk",
  )
  expect values_in("./deploy {value} now") == [value]
  expect values_in("# The old one was {value}.") == [value]
}

expect values_in("https://hooks.example.com/T01/q7Zp2LmX9vRt4KbW8nYc") == ["q7Zp2LmX9vRt4KbW8nYc"]

test "names, paths, ids and digests aren't secrets" {
  line = each(
    "AbstractSingletonProxyFactoryBean",
    "org.springframework.security.oauth2.OAuth2ClientContext",
    "/usr/lib/x86_64-linux-gnu/libssl.so.1.1",
    "ECDHE-RSA-AES256-GCM-SHA384",
    "id: 123e4567-e89b-12d3-a456-426614174000",
    "a1a1a1a1a1a1a1a1a1a1a1a1a1a1a1a1",
    "image: app@sha256:9f86d081884c7d659a2feaa0c55ad015",
    `"sha512-u8/Jd2+kQ0xVb7Lm3Zr9Tw=="`,
    "ssh-rsa q7Zp2LmX9vRt4KbW8nYc ann@laptop",
  )
  expect values_in(line).is_empty()
}

test "at least 95 in 100 random keys of 32 characters are found whole" {
  lower = "0123456789abcdefghijklmnopqrstuvwxyz"
  alphabet = each(
    "0123456789abcdef",
    "{lower}ABCDEFGHIJKLMNOPQRSTUVWXYZ",
    "{lower}ABCDEFGHIJKLMNOPQRSTUVWXYZ+/",
  )
  var rng = random.new(1), found = 0
  for _ in 0..1000 {
    key = List.filled_by(32, _ => alphabet[rng.below(alphabet.size)]).utf8_lossy()
    if values_in(key) == [key] { found += 1 }
  }

  expect found >= 950
}

const name_words: List<Text> = [
  "Hmac", "Gpg", "Key", "Monkey", "Sha1", "Sha256", "Sha512", "Md5", "Checksum", "Integrity",
  "Commit",
]

const settings: List<Text> = [
  "NAME=VALUE",
  "  NAME: VALUE",
  `"NAME": "VALUE",`,
  "run --NAME VALUE",
  "define('NAME', 'VALUE');",
  `NAME = b"VALUE"`,
  "<NAME><![CDATA[VALUE]]></NAME>",
  `<add key="NAME" value="VALUE"/>`,
]

test "a name that ends in key labels no digest, and one that ends in a hash does" (picks: [u8; 2]) {
  value = each("9f86d081884c7d659a2feaa0c55ad015", "u8/Jd2+kQ0xVb7Lm3Zr9Tw==")
  var wrong = List<Text>()
  for (last, is_secret) in [("Key", true), ("Md5", false)] {
    words = picks.map(pick => picked(name_words, pick)) + [last]
    for name in [
      words.join(""),
      words.join("_").upper_ascii(),
      words.join("-"),
      words.join(".").lower_ascii(),
    ] {
      for setting in settings {
        line = setting.replace("NAME", name).replace("VALUE", value)
        if values_in(line).has(value) != is_secret { wrong.push(line) }
      }
    }
  }

  expect wrong == []
}

test "a key's name doesn't undo a label that's outside it" {
  lead = each(
    "CACHE_KEY=sha256:",
    "MD5_KEY=sha512-",
    "SSH_KEY=ssh-rsa ",
    "SHA256 (tls.key) = ",
    "MD5_MONKEY=",
  )
  expect values_in("{lead}9f86d081884c7d659a2feaa0c55ad015").is_empty()
}
