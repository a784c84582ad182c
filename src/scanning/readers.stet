// The ways to read a value, once it's known where that begins. The caller chooses among them.
import ../secrets { min_size }
import ./marks
import ./spans { Span, is_quote_at, is_space, quoted, skip_spaces, trimmed, up_to }

pub const cdata_start = "<![CDATA["
const cdata_end = "]]>"
pub const xml_quote = "&quot;"

// What always ends a bare value in the middle of a command or a query.
pub const delimiters = ascii_set(" \t\r;|\"'`<>)]\}")

// A value with no quotes of its own. It may be in a string or a continued command, so it also ends
// at a backslash that escapes a line break or a quote. It may be in XML too.
pub fn unquoted(line: [u8], start: Int, stops: AsciiSet, ends_at: fn(Int) -> Bool) -> Span {
  var end = start
  for at in start..line.size {
    is_escape = line[at] == '\\' and line.get(at + 1) is none | some('\r' | 'n' | 'r' | '"')

    // Where a space ends the value, so does any other kind, if that leaves enough to be a secret.
    is_gap = stops.has(' ') and at - start >= min_size and skip_spaces(line, at) > at
    is_markup = line[at..].starts_with(cdata_end) or line[at..].starts_with(xml_quote)
    if is_escape or is_gap or is_markup or stops.has(line[at]) or ends_at(at) { break }
    end = at + 1
  }

  trimmed(line, Span { start, end })
}

// A value among others, with or without quotes.
pub fn argument(line: [u8], at: Int) -> Span? {
  if is_quote_at(line, at) { return quoted(line, at) }
  unquoted(line, at, delimiters, end => marks.ends_argument(line[end..]))
}

// A value that takes the rest of its line, apart from a comment or a final mark.
pub fn rest_of_line(line: [u8], at: Int) -> Span? {
  if is_quote_at(line, at) { return quoted(line, at) }
  var end = at
  while line.decode_char(end) is some((c, size)) {
    if c == '\r' or line[end..].starts_with(cdata_end) { break }
    if is_space(c) and marks.begins_comment(line[end + size..]) { break }
    end += size
  }

  value = trimmed(line, Span { start: at, end })
  has_final_mark = value.text(line).last() is some(';' | ',' | '\\')
  if has_final_mark { trimmed(line, Span { ..value, end: value.end - 1 }) } else { value }
}

// What an XML element holds, from `at` to the next tag or the end of its CDATA.
pub fn element_text(line: [u8], at: Int) -> Span {
  if not line[at..].starts_with(cdata_start) { return trimmed(line, up_to(line, at, "<")) }
  start = skip_spaces(line, at + cdata_start.size)
  trimmed(line, Span { start, end: start + line[start..].cut_bytes(cdata_end).0.size })
}
