// Shows the shape of the line around a secret, as in `DB_URL=postgres://app:***@…/…`.
//
// The line may hold another secret that nothing recognized, such as an old password in a comment.
// So only punctuation and the names of settings are kept, and every other word is left out.
import ../secrets { mask }
import ./names
import ./syntax { Span, blanks }

const reach = 60  // How many bytes to show on each side.
const omission = "…"
const punctuation = ascii_set(" \t\"'`=:;,()[]\{\}<>@/#&?")
const plain_name_bytes = ascii_set_where(c => c is 'a'..='z' | 'A'..='Z' | '_' | '.' | '-')

// `is_secret` says of each byte of `content` whether it's part of a known secret.
pub fn around(content: [u8], is_secret: [Bool], secret: Span) -> Text {
  var start = secret.start, end = secret.end
  while start > max(secret.start - reach, 0) and content[start - 1] != '\n' { start -= 1 }
  while end < min(secret.end + reach, content.size) and content[end] is not '\n' | '\r' { end += 1 }

  var shape = "", at = start
  while at < end {
    word_start = at
    while at < end and (is_secret[at] or not punctuation.has(content[at])) { at += 1 }
    if at == word_start {
      shape.push_char(Char(content[at]))
      at += 1
    } else if is_secret[word_start..at].has(true) {
      shape.add(mask)
    } else if at <= secret.start
        and is_name(content[..secret.start], Span { start: word_start, end: at }) {
      shape.add(content[word_start..at].utf8_lossy())
    } else {
      shape.add(omission)
    }
  }

  shape.trim()
}

// Whether a word of `lead`, which is all that comes before the secret, names a setting.
fn is_name(lead: [u8], word: Span) -> Bool {
  text = word.text(lead)
  if text.skip(0, plain_name_bytes) < text.size { return false }
  if lead.get(word.start - 1) is some('=' | ':') { return false }  // It's a value.
  after =
    lead.skip(if syntax.is_quote_at(lead, word.end) { word.end + 1 } else { word.end }, blanks)
  lead.get(after) is some('=' | ':')
    or (lead.skip(word.end, punctuation) == lead.size and names.is_secret_name(text))
}
