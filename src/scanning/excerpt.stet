// Shows the shape of the line around a secret, as in `DB_URL=…://…:***@…/…`.
//
// The line may hold another secret that nothing recognized, such as an old password in a comment.
// So only punctuation, the setting that begins the line and the secret's own name are kept, and
// every other word is left out.
import ../secrets { mask }
import ./names
import ./place
import ./readers
import ./spans { Span }

const reach = 60  // How many bytes to show on each side.
const omission = "…"
const punctuation = ascii_set(" \t\"'`=:;,()[]\{\}<>@/#&?")
const plain_name_bytes = ascii_set_where(c => c is 'a'..='z' | 'A'..='Z' | '_' | '.' | '-')

// `is_secret` says of each byte of `content` whether it's part of a secret.
pub fn around(content: [u8], is_secret: [Bool], secret: Span) -> Text {
  var start = secret.start, end = secret.end
  while start > max(secret.start - reach, 0) and content[start - 1] != '\n' { start -= 1 }
  while end < min(secret.end + reach, content.size) and content[end] is not '\n' | '\r' { end += 1 }

  lead = content[start..secret.start]
  has_line_start = content.get(start - 1) is none | some('\n')
  var shape = "", at = start
  while at < end {
    word_start = at
    while at < end and (is_secret[at] or not punctuation.has(content[at])) { at += 1 }
    if at == word_start {
      shape.push_char(Char(content[at]))
      at += 1
    } else if is_secret[word_start..at].has(true) {
      shape.add(mask)
    } else if at <= secret.start
        and is_name(lead, Span { start: word_start - start, end: at - start }, has_line_start) {
      shape.add(content[word_start..at].utf8_lossy())
    } else {
      shape.add(omission)
    }
  }

  shape.trim()
}

// Whether a word of `lead`, which comes just before the secret, can only be a setting's name.
fn is_name(lead: [u8], word: Span, has_line_start: Bool) -> Bool {
  text = word.text(lead)
  if text.skip(0, plain_name_bytes) < text.size { return false }
  is_quoted = spans.is_quote_at(lead, word.start - 1) and spans.is_quote_at(lead, word.end)
  name = if is_quoted { Span { start: word.start - 1, end: word.end + 1 } } else { word }
  before = lead[..name.start].trim_end().last()
  after = lead[name.end..].trim_start()
  is_assigned = after is ['=' | ':', ..] and not after.starts_with("==")
  if is_assigned and has_line_start and place.begins_line(lead, name) { return true }

  // A password such as "mysecret" looks like a name, so how it's written has to say that it's one.
  is_written_as_name = if is_assigned {
    after.starts_with("=") or before is some('{' | ',')
  } else {
    before == '<' or text.starts_with("--") or (text.has('_') and text == text.upper_ascii())
  }

  is_written_as_name
    and names.is_secret_name(text)
    and lead[word.end..].replace(readers.cdata_start, "")
      .all(byte => punctuation.has(byte) or byte == '-')
}
