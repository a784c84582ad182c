// Finds the value that a line gives to a name. An old project's files come in any format, and are
// often broken, so this knows the common ways to write a setting and parses no format in full.
import ./bare
import ./marks
import ./place { Place, begins_line }
import ./readers { argument, element_text, rest_of_line, unquoted, xml_quote }
import ./spans { Span, blanks, is_quote_at, name_bytes, quoted, skip_spaces, up_to }
import ./wrappers

const operators = ascii_set("=:>?")

// In source code, a value without quotes is an expression, so it isn't returned.
pub fn value_of(line: [u8], name: Span, here: Place) -> Span? {
  is_quoted_name = is_quote_at(line, name.start - 1) and is_quote_at(line, name.end)
  name_end = if is_quoted_name { line.skip(name.end + 1, "]") } else { name.end }
  operator_start = skip_spaces(line, name_end)
  operator_end = end_of_operator(line, operator_start)
  operator = line[operator_start..operator_end]
  at = if operator == ":" {
    after_yaml_label(line, skip_spaces(line, operator_end))
  } else {
    skip_spaces(line, operator_end)
  }

  // <password>…</password>, or <entry key="password">…</entry>
  if operator == ">" and (is_quoted_name or line.get(name.start - 1) == '<') {
    return element_text(line, at)
  }

  // A default, as in ${PASSWORD:-…}
  if operator == ":" and line[..name.start].ends_with(`${`) {
    if line.get(at) is some('?' | '+') { return none }
    return argument(line, if line.get(at) is some('-' | '=') { at + 1 } else { at })
  }

  if operator.is_empty() {
    if is_quoted_name { return value_beside(line, name, at) }
    has_blank = line.skip(name.end, blanks) > name.end
    return if has_blank { value_after_space(line, name, at, here) } else { none }
  }

  if here.is_code() and string_in_code(line, at) is some(value) { return value }
  if line.get(at) == '`' { return none }  // A shell runs this.
  if is_quote_at(line, at) { return quoted(line, at) }
  if line[at..].starts_with(xml_quote) {
    return unquoted(line, at + xml_quote.size, "\"", _ => false)
  }

  if not here.is_expression() and wrappers.call_argument(line, at) is some(value) { return value }
  if ["=", ":", ":=", "?="].any(known => operator == known) {
    bare.value(line, name, at, here)
  } else {
    none
  }
}

// Steps over an anchor or a tag, as in `password: &db …` or `password: !!str …`.
fn after_yaml_label(line: [u8], at: Int) -> Int {
  mark = ["&", "!!"].first_where(it => line[at..].starts_with(it)) else return at
  end = line.skip(at + mark.size, name_bytes)
  next = line.skip(end, blanks)
  if end < next < line.size and line[end] == ' ' and not marks.begins_comment(line[next..]) {
    next
  } else {
    at
  }
}

// A string that may have a prefix, as in b"…", or follow a type, as in `str = "…"`.
fn string_in_code(line: [u8], at: Int) -> Span? {
  word_end = line.skip(at, name_bytes)
  next = line.skip(word_end, blanks)
  quoted(line, if line.get(next) == '=' { line.skip(next + 1, blanks) } else { word_end })
}

// An operator such as => has a space or a quote after it. Otherwise its tail begins the value.
fn end_of_operator(line: [u8], start: Int) -> Int {
  end = line.skip(start, operators)
  if is_quote_at(line, end) or line.get(end) == ' ' { end } else { min(end, start + 1) }
}

// define('PASSWORD', '…'), or <add key="Password" value="…"/>
fn value_beside(line: [u8], name: Span, at: Int) -> Span? {
  if line[at..].starts_with("value=") { return quoted(line, at + "value=".size) }
  is_first_argument = line[..name.start - 1].trim_end().ends_with("(") and line.get(at) == ','
  if is_first_argument { quoted(line, line.skip(at + 1, blanks)) } else { none }
}

// `--password …`, `PASSWORD '…'`, `requirepass …` or a line of .netrc, but not a sentence.
fn value_after_space(line: [u8], name: Span, at: Int, here: Place) -> Span? {
  if is_quote_at(line, at) { return quoted(line, at) }
  if here.is_code() or line.get(at) == '-' { return none }
  if name.text(line).starts_with("--") { return argument(line, at) }
  if name.text(line).ends_with("_pass") { return none }  // nginx's proxy_pass and its like
  if here.format is :properties and name.start == 0 { return rest_of_line(line, at) }
  word = up_to(line, at, blanks)
  is_directive = begins_line(line, name)
    and line[line.skip(0, blanks)].is_letter()
    and skip_spaces(line, word.end) == line.size
  if is_directive or line.starts_with("machine ") {
    rest_of_line(line[..word.end], at)
  } else {
    none
  }
}
