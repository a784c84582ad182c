// Tells whether a setting's name says that its value is a secret.

// These count even at the end of a longer word, as in PGPASSWORD.
const secret_endings: List<Text> = [
  "password", "passwd", "passphrase", "secret", "token", "apikey", "secretkey", "accesskey",
  "dbpass", "sshpass", "requirepass", "storepass", "credential", "credentials",
]

const secret_words: List<Text> = ["pass", "pwd", "pw", "psk", "salt"]

// Most keys aren't secret, so "key" counts only after one of these.
const key_kinds: List<Text> = [
  "api", "access", "account", "app", "auth", "encryption", "license", "master", "private",
  "signing",
]

// After a secret word, these make it a setting about the secret, as in PASSWORD_FILE.
const descriptions: List<Text> = [
  "file", "path", "dir", "url", "uri", "endpoint", "host", "name", "user", "username", "type",
  "length", "size", "min", "max", "ttl", "timeout", "expiry", "expires", "lifetime", "policy",
  "label", "prompt", "message", "field", "header", "algorithm", "encryption", "enabled", "required",
  "ref", "reset",
]

// Splits DB_PASSWORD2, db.password or DBPassword into "db" and "password".
fn words_of(name: [u8]) -> List<Text> {
  var words = List<Text>(), start = 0
  for at in 0..=name.size {
    is_letter = at < name.size and name[at].is_letter()
    if is_letter and not begins_word(name, at) { continue }
    if start < at { words.push(name[start..at].utf8_lossy().lower_ascii()) }
    start = if is_letter { at } else { at + 1 }
  }

  words
}

fn begins_word(name: [u8], at: Int) -> Bool {
  name[at] is 'A'..='Z'
    and (name.get(at - 1) is some('a'..='z') or name.get(at + 1) is some('a'..='z'))
}

pub fn is_secret_name(name: [u8]) -> Bool {
  words = words_of(name)
  for at, word in reverse words {
    if descriptions.has(word) { return false }
    if secret_words.has(word) or secret_endings.any(ending => word.ends_with(ending)) {
      return true
    }

    if word == "key" and at > 0 and key_kinds.has(words[at - 1]) { return true }
  }

  false
}

pub fn ends_in_key(name: [u8]) -> Bool { words_of(name).last() == "key" }

pub fn has_lowercase(name: [u8]) -> Bool { name.any(byte => byte is 'a'..='z') }
