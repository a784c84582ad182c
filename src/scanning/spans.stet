// The small tools for reading a line. They know nothing of settings.
import unicode

// A range of bytes in a line or a file.
pub data Span { start: Int, end: Int }

pub fn Span.text(self, whole: [u8]) -> [u8] { whole[@start..@end] }

pub fn Span.size(self) -> Int { @end - @start }

pub fn Span.shifted(self, offset: Int) -> Span {
  Span { start: @start + offset, end: @end + offset }
}

pub const name_bytes =
  ascii_set_where(c => c is 'a'..='z' | 'A'..='Z' | '0'..='9' | '_' | '.' | '-')

pub const blanks = ascii_set(" \t\r")
pub const quotes = ascii_set("\"'`")

// The file's lines, without their line feeds or a byte-order mark.
pub fn each_line<E>(content: [u8], visit: fn(Span) fails E) fails E {
  var start = if content.starts_with("\u{feff}") { 3 } else { 0 }
  for line in content[start..].split('\n') {
    visit(Span { start, end: start + line.size })
    start += line.size + 1
  }
}

pub fn is_quote_at(line: [u8], at: Int) -> Bool { line.get(at) is some(byte) and quotes.has(byte) }

pub fn up_to(line: [u8], start: Int, stops: AsciiSet) -> Span {
  Span { start, end: start + (line[start..].find_in(stops) else (line.size - start)) }
}

// Each unbroken run of `bytes` that has at least `shortest` of them.
pub fn runs_of(text: [u8], bytes: AsciiSet, shortest: Int) -> List<Span> {
  var runs = List<Span>(), start = 0
  while start < text.size {
    end = text.skip(start, bytes)
    if end - start >= shortest { runs.push(Span { start, end }) }
    start = end + 1
  }

  runs
}

// Text that's pasted from an email or a web page may have any of these, even the two of no width.
pub fn is_space(c: Char) -> Bool { c.is_space() or c is '\u{200b}' | '\u{feff}' }

// Where the whitespace that begins at `at` ends.
pub fn skip_spaces(line: [u8], at: Int) -> Int {
  var end = at
  while line.decode_char(end) is some((c, size)) and is_space(c) { end += size }
  end
}

// A value without quotes, less the whitespace at its end.
pub fn trimmed(line: [u8], value: Span) -> Span {
  text = value.text(line).utf8() else panic("a value has whole characters")
  Span { ..value, end: value.start + unicode.split_suffix_where(text, is_space).0.size }
}

// What's inside the quotes that open at `at`, if they're closed.
pub fn quoted(line: [u8], at: Int) -> Span? {
  if not is_quote_at(line, at) { return none }
  var end = at + 1
  while end < line.size {
    if line[end] == line[at] { return Span { start: at + 1, end } }
    end += if line[end] == '\\' { 2 } else { 1 }
  }

  none
}
