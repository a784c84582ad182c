// Finds the value that a line gives to a name. An old project's files come in any format, and are
// often broken, so this knows the common ways to write a setting and parses no format in full.
import unicode
import ../secrets { min_size }
import ./bare
import ./marks
import ./place { Place }
import ./wrappers

// A range of bytes in a line or a file.
pub data Span { start: Int, end: Int }

pub fn Span.text(self, whole: [u8]) -> [u8] { whole[@start..@end] }

pub fn Span.size(self) -> Int { @end - @start }

pub fn Span.shifted(self, offset: Int) -> Span {
  Span { start: @start + offset, end: @end + offset }
}

pub const name_bytes =
  ascii_set_where(c => c is 'a'..='z' | 'A'..='Z' | '0'..='9' | '_' | '.' | '-')

pub const blanks = ascii_set(" \t\r")
pub const quotes = ascii_set("\"'`")
const operators = ascii_set("=:>?")
pub const cdata_start = "<![CDATA["
const cdata_end = "]]>"
pub const xml_quote = "&quot;"

// What always ends a bare value in the middle of a command or a query.
pub const delimiters = ascii_set(" \t\r;|\"'`<>)]\}")

// What may come before a setting that has a line to itself, even one that's commented out.
const margin = ascii_set(" \t#;/-")

// The file's lines, without their line feeds or a byte-order mark.
pub fn each_line<E>(content: [u8], visit: fn(Span) fails E) fails E {
  var start = if content.starts_with("\u{feff}") { 3 } else { 0 }
  for line in content[start..].split('\n') {
    visit(Span { start, end: start + line.size })
    start += line.size + 1
  }
}

pub fn is_quote_at(line: [u8], at: Int) -> Bool { line.get(at) is some(byte) and quotes.has(byte) }

// The one in &amp; doesn't count.
pub fn is_semicolon(line: [u8], at: Int) -> Bool {
  line[at] == ';' and not line[..at].ends_with("&amp")
}

pub fn up_to(line: [u8], start: Int, stops: AsciiSet) -> Span {
  Span { start, end: start + (line[start..].find_in(stops) else (line.size - start)) }
}

// Text that's pasted from an email or a web page may have any of these, even the two of no width.
fn is_space(c: Char) -> Bool { c.is_space() or c is '\u{200b}' | '\u{feff}' }

// Where the whitespace that begins at `at` ends.
pub fn skip_spaces(line: [u8], at: Int) -> Int {
  var end = at
  while line.decode_char(end) is some((c, size)) and is_space(c) { end += size }
  end
}

// A value without quotes, less the whitespace at its end.
pub fn trimmed(line: [u8], value: Span) -> Span {
  text = value.text(line).utf8() else panic("a value has whole characters")
  Span { ..value, end: value.start + unicode.split_suffix_where(text, is_space).0.size }
}

// A value with no quotes of its own. It may be in a string or a continued command, so it also ends
// at a backslash that escapes a line break or a quote. It may be in XML too.
pub fn unquoted(line: [u8], start: Int, stops: AsciiSet, ends_at: fn(Int) -> Bool) -> Span {
  var end = start
  for at in start..line.size {
    is_escape = line[at] == '\\' and line.get(at + 1) is none | some('\r' | 'n' | 'r' | '"')

    // Where a space ends the value, so does any other kind, if that leaves enough to be a secret.
    is_gap = stops.has(' ') and at - start >= min_size and skip_spaces(line, at) > at
    is_markup = line[at..].starts_with(cdata_end) or line[at..].starts_with(xml_quote)
    if is_escape or is_gap or is_markup or stops.has(line[at]) or ends_at(at) { break }
    end = at + 1
  }

  trimmed(line, Span { start, end })
}

// What's inside the quotes that open at `at`, if they're closed.
pub fn quoted(line: [u8], at: Int) -> Span? {
  if not is_quote_at(line, at) { return none }
  var end = at + 1
  while end < line.size {
    if line[end] == line[at] { return Span { start: at + 1, end } }
    end += if line[end] == '\\' { 2 } else { 1 }
  }

  none
}

// A value among others, with or without quotes.
pub fn argument(line: [u8], at: Int) -> Span? {
  if is_quote_at(line, at) { return quoted(line, at) }
  unquoted(line, at, delimiters, end => marks.ends_argument(line[end..]))
}

// A value that takes the rest of its line, apart from a comment or a final mark.
pub fn rest_of_line(line: [u8], at: Int) -> Span? {
  if is_quote_at(line, at) { return quoted(line, at) }
  var end = at
  while line.decode_char(end) is some((c, size)) {
    if c == '\r' or line[end..].starts_with(cdata_end) { break }
    if is_space(c) and begins_comment(line[end + size..]) { break }
    end += size
  }

  value = trimmed(line, Span { start: at, end })
  has_final_mark = value.text(line).last() is some(';' | ',' | '\\')
  if has_final_mark { trimmed(line, Span { ..value, end: value.end - 1 }) } else { value }
}

pub fn begins_comment(rest: [u8]) -> Bool { rest is ['#' | ';', ..] | ['/', '/', ..] }

// In source code, a value without quotes is an expression, so it isn't returned.
pub fn value_of(line: [u8], name: Span, here: Place) -> Span? {
  is_quoted_name = is_quote_at(line, name.start - 1) and is_quote_at(line, name.end)
  name_end = if is_quoted_name { line.skip(name.end + 1, "]") } else { name.end }
  operator_start = skip_spaces(line, name_end)
  operator_end = end_of_operator(line, operator_start)
  operator = line[operator_start..operator_end]
  at = if operator == ":" {
    after_yaml_label(line, skip_spaces(line, operator_end))
  } else {
    skip_spaces(line, operator_end)
  }

  // <password>…</password>, or <entry key="password">…</entry>
  if operator == ">" and (is_quoted_name or line.get(name.start - 1) == '<') {
    return element_text(line, at)
  }

  // A default, as in ${PASSWORD:-…}
  if operator == ":" and line[..name.start].ends_with(`${`) {
    if line.get(at) is some('?' | '+') { return none }
    return argument(line, if line.get(at) is some('-' | '=') { at + 1 } else { at })
  }

  if operator.is_empty() {
    if is_quoted_name { return value_beside(line, name, at) }
    has_blank = line.skip(name.end, blanks) > name.end
    return if has_blank { value_after_space(line, name, at, here) } else { none }
  }

  if here.is_code() and string_in_code(line, at) is some(value) { return value }
  if line.get(at) == '`' { return none }  // A shell runs this.
  if is_quote_at(line, at) { return quoted(line, at) }
  if line[at..].starts_with(xml_quote) {
    return unquoted(line, at + xml_quote.size, "\"", _ => false)
  }

  if not here.is_expression() and wrappers.call_argument(line, at) is some(value) { return value }
  if ["=", ":", ":=", "?="].any(known => operator == known) {
    bare.value(line, name, at, here)
  } else {
    none
  }
}

// What an XML element holds, from `at` to the next tag or the end of its CDATA.
pub fn element_text(line: [u8], at: Int) -> Span {
  if not line[at..].starts_with(cdata_start) { return trimmed(line, up_to(line, at, "<")) }
  start = skip_spaces(line, at + cdata_start.size)
  trimmed(line, Span { start, end: start + line[start..].cut_bytes(cdata_end).0.size })
}

// Steps over an anchor or a tag, as in `password: &db …` or `password: !!str …`.
fn after_yaml_label(line: [u8], at: Int) -> Int {
  mark = ["&", "!!"].first_where(it => line[at..].starts_with(it)) else return at
  end = line.skip(at + mark.size, name_bytes)
  next = line.skip(end, blanks)
  if end < next < line.size and line[end] == ' ' and not begins_comment(line[next..]) {
    next
  } else {
    at
  }
}

// A string that may have a prefix, as in b"…", or follow a type, as in `str = "…"`.
fn string_in_code(line: [u8], at: Int) -> Span? {
  word_end = line.skip(at, name_bytes)
  next = line.skip(word_end, blanks)
  quoted(line, if line.get(next) == '=' { line.skip(next + 1, blanks) } else { word_end })
}

// An operator such as => has a space or a quote after it. Otherwise its tail begins the value.
fn end_of_operator(line: [u8], start: Int) -> Int {
  end = line.skip(start, operators)
  if is_quote_at(line, end) or line.get(end) == ' ' { end } else { min(end, start + 1) }
}

// This looks backward from the name, so that a long line isn't read again for each name in it.
pub fn begins_line(line: [u8], name: Span) -> Bool {
  lead = line[..name.start].trim_end()
  ["", "export", "set", "env", "arg"].any(word => {
    lead.last_items(word.size).equals_no_case_ascii(word)
      and lead[..lead.size - word.size].find_last_where(byte => not margin.has(byte)) is none
  })
}

// define('PASSWORD', '…'), or <add key="Password" value="…"/>
fn value_beside(line: [u8], name: Span, at: Int) -> Span? {
  if line[at..].starts_with("value=") { return quoted(line, at + "value=".size) }
  is_first_argument = line[..name.start - 1].trim_end().ends_with("(") and line.get(at) == ','
  if is_first_argument { quoted(line, line.skip(at + 1, blanks)) } else { none }
}

// `--password …`, `PASSWORD '…'`, `requirepass …` or a line of .netrc, but not a sentence.
fn value_after_space(line: [u8], name: Span, at: Int, here: Place) -> Span? {
  if is_quote_at(line, at) { return quoted(line, at) }
  if here.is_code() or line.get(at) == '-' { return none }
  if name.text(line).starts_with("--") { return argument(line, at) }
  if name.text(line).ends_with("_pass") { return none }  // nginx's proxy_pass and its like
  if here.format is :properties and name.start == 0 { return rest_of_line(line, at) }
  word = up_to(line, at, blanks)
  is_directive = begins_line(line, name)
    and line[line.skip(0, blanks)].is_letter()
    and skip_spaces(line, word.end) == line.size
  if is_directive or line.starts_with("machine ") {
    rest_of_line(line[..word.end], at)
  } else {
    none
  }
}
