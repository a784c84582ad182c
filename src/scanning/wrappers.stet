// Finds the secret in `Bearer …` or `PASSWORD('…')`, which wrap every secret alike.
import ./bare
import ./place { Place }
import ./spans { Span, name_bytes, skip_spaces }

// Other functions' arguments mostly say where a secret is kept, as in env('DB_PASSWORD').
const sql_functions: List<Text> = [
  "password", "old_password", "md5", "sha", "sha1", "sha2", "crypt", "encrypt", "aes_encrypt",
  "unhex",
]

const max_nesting = 3

// The quoted text in a call of one of those that begins at `start`.
pub fn call_argument(line: [u8], start: Int) -> Span? {
  var at = start
  for _ in 0..max_nesting {
    function = line[at..line.skip(at, name_bytes)]
    if not sql_functions.any(known => function.equals_no_case_ascii(known)) { return none }
    bracket = skip_spaces(line, at + function.size)
    if line.get(bracket) != '(' { return none }
    at = skip_spaces(line, bracket + 1)
    if spans.is_quote_at(line, at) { return spans.quoted(line, at) }
    if line[at..] is ['\\', '"' | '\'', ..] { return spans.up_to(line, at + 2, "\\") }
  }

  none
}

// A password may begin with a common word, as `Basic Instinct` does.
fn is_scheme(word: [u8], name: [u8]) -> Bool {
  word.equals_no_case_ascii("bearer")
    or (word is "Basic" | "Token" and not ["pass", "pw"].any(it => name.lower_ascii().contains(it)))
}

// The one word or the placeholder that follows a scheme in this value, or else all of the value.
pub fn without_scheme(line: [u8], name: [u8], value: Span) -> Span {
  scheme = value.text(line)[..value.text(line).skip(0, name_bytes)]
  scheme_end = value.start + scheme.size
  token = Span { ..value, start: skip_spaces(line[..value.end], scheme_end) }
  if token.start == scheme_end or not is_scheme(scheme, name) { return value }
  is_phrase = token.text(line).has(' ') and line[token.start].is_letter()
  if is_phrase { value } else { token }
}

// The same for a value beside its name, which may have ended at the space after the scheme.
pub fn token_in(line: [u8], name: Span, value: Span, here: Place) -> Span {
  next = skip_spaces(line, value.end)
  if next == value.end or not is_scheme(value.text(line), name.text(line)) {
    return without_scheme(line, name.text(line), value)
  }

  spans.quoted(line, next) else bare.word(line, name, next, here)
}
