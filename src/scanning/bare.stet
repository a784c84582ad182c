// Finds where a named value without quotes ends. The same marks stand in passwords and between
// settings, so that depends on what the name stands in, and on what follows the mark.
//
// Neither mistake is safe. A value that runs on is found nowhere else, and one that stops short is
// taken for any other that begins alike. If nothing shows that something else begins, it runs on.
import ../secrets { min_size }
import ./names
import ./place { Place }
import ./syntax { Span, blanks, name_bytes, skip_spaces }

const spaced_name_bytes = ascii_set_where(c => c is 'a'..='z' | 'A'..='Z' | '_' | '.' | ' ')

const field_name_bytes = ascii_set_where(
  c => c is 'a'..='z' | 'A'..='Z' | '0'..='9' | '_' | '.' | '-' | '[' | ']' | '%'
)

const command_bytes =
  ascii_set_where(c => c is 'a'..='z' | 'A'..='Z' | '0'..='9' | '_' | '.' | '-' | '/' | '$')

const word_bytes = ascii_set_where(c => c is 'a'..='z' | 'A'..='Z' | '0'..='9' | '!')
const setting_marks = ascii_set(";=\"")
const brace_ends = ascii_set(`{}"`)

const connection_keys: List<Text> = [
  "server=", "data source=", "database=", "initial catalog=", "user id=", "uid=",
]

// What ends the value in --name=value, if that begins its line.
const option_delimiters = ascii_set(" \t\r|>")

// The value that begins at `at`. In source code, it has to be part of a string.
pub fn value(line: [u8], name: Span, at: Int, here: Place) -> Span? {
  (lead, is_tight) = (line[..name.start], at == name.end + 1)
  if is_tight {
    if in_connection_string(line, name, at, here) is some(found) { return found }
    if lead is [.., '&' | '?'] { return in_query(line, at) }

    // A ; that begins the line is a comment's mark.
    if lead is [.., '"' | '\''] | [.., _, ';'] or (here.is_in_string() and follows_setting(lead)) {
      return in_string(line, name, at, here)
    }
  }

  if here.is_code() or (not is_tight and line.get(at) is some('#' | ';')) { return none }
  if syntax.begins_line(line, name) { return on_own_line(line, name, at, here) }
  among_others(line, name, at, here)
}

fn in_query(line: [u8], at: Int) -> Span {
  syntax.unquoted(line, at, syntax.delimiters, end => line[end] == '&' or ends_argument(line[end..]))
}

fn on_own_line(line: [u8], name: Span, at: Int, here: Place) -> Span? {
  is_tight = at == name.end + 1
  is_option = name.text(line).starts_with("--")

  // In a shell, a command may follow NAME=value.
  is_word = is_tight and not is_property(line, name, here)
  stops = if is_option { option_delimiters } else { blanks }
  var end = at
  while end < line.size {
    rest = line[end..]
    if (is_word and stops.has(line[end])) or begins_secret(rest) { break }
    if is_tight and line[end] == ' ' and is_field(rest[1..]) { break }

    // A password may have the same marks, so this leaves enough of one to be a secret.
    if end - at >= min_size and (begins_statement(rest) or (is_word and begins_command(rest, here))) { break }
    end += 1
  }

  found = try syntax.rest_of_line(line[..end], at)
  if not is_tight or is_option or here.format is :shell { return found }
  if is_word { return with_more_words(line, found, here) }

  // In a property, #42 is no comment.
  if line[found.end..end] is not [' ', '#', '0'..='9', ..] { return found }
  Span { ..found, end: (try syntax.rest_of_line(line[..end], found.end + 1)).end }
}

// A file of properties may also hold a command's options, or quote a command in a comment.
fn is_property(line: [u8], name: Span, here: Place) -> Bool {
  is_command = line[name.start] == '-'
    or (not has_lowercase(name.text(line)) and line[..name.start].trim_start().ends_with(" "))
  here.format is :properties and not is_command
}

// The value of a setting in the middle of its line.
fn among_others(line: [u8], name: Span, at: Int, here: Place) -> Span? {
  lead = line[..name.start]
  if lists_variables(lead) and not here.is_in_string() {
    variable = syntax.unquoted(line, at, blanks, end => begins_field(line[end..]))
    return syntax.rest_of_line(line[..variable.end], at)
  }

  // In a list of a=b, any comma ends an item. In YAML's {a: b}, one that does has a space after it.
  is_item = lead.trim_end() is [.., ',' | '(' | '[' | '{']
  is_yaml = is_item and here.is_in_brackets() and line[name.end..].starts_with(": ")
  found = syntax.unquoted(line, at, syntax.delimiters, end => {
    ends_argument(line[end..]) or (is_item and not is_yaml and line[end] == ',')
  })

  // A call takes in its argument, or every call of that function would be one value.
  is_call = found.text(line).ends_with("(") and line.get(found.end) != here.quote
  if is_call and syntax.quoted(line, found.end) is some(argument) {
    return Span { ..found, end: argument.end + 1 }
  }

  if is_yaml { with_more_words(line, found, here) } else { found }
}

// As systemd and Docker do, with only spaces between them.
fn lists_variables(lead: [u8]) -> Bool {
  lead.ends_with("Environment=")
    or (lead.ends_with(" ") and (lead.starts_with("Environment=") or lead.starts_with("ENV ")))
}

// The value in "NAME=value", or in a command that follows a ;.
fn in_string(line: [u8], name: Span, at: Int, here: Place) -> Span {
  found = word(line, name, at, here)
  may_go_on = here.is_in_string() or here.format is not :shell
  if may_go_on { with_more_words(line, found, here) } else { found }
}

// One word, which keeps any mark that nothing else is seen to follow.
pub fn word(line: [u8], name: Span, at: Int, here: Place) -> Span {
  syntax.unquoted(line, at, blanks, end => {
    is_semicolon(line, end)
      or closes_string(line[end..], here)
      or closes_item(line[end..], here)
      or begins_secret(line[end..])
      or begins_sibling(line[end..], name.text(line))
      or line[end..] is ['&', '&', 'a'..='z' | ' ' | '.' | '/', ..] | ['<', '/', ..]
  })
}

// Takes in the rest of a value such as `Blue Horse 42`, if none of its words looks like a command.
fn with_more_words(line: [u8], first: Span, here: Place) -> Span {
  if not continues_word(first.text(line)) { return first }
  var end = first.end
  while line.get(end) == ' ' and continues_password(line[end + 1..]) {
    end = line.skip(end + 1, word_bytes)
  }

  rest = line[skip_spaces(line, end)..]
  is_all = rest is [] | ['#' | ';', ..] or closes_string(line[end..], here) or begins_other_text(rest, here)
  if is_all { Span { ..first, end } } else { first }
}

// The value in a=b;name=value;c=d, which may have spaces and nearly any mark. XML writes a URL's
// query much the same way, with &amp; for each semicolon.
fn in_connection_string(line: [u8], name: Span, at: Int, here: Place) -> Span? {
  if not is_in_connection_string(line, name, at, here) { return none }
  if in_braces(line, at, here) is some(inside) { return inside }
  is_query = line[..name.start].ends_with("&amp;")
  whole = syntax.unquoted(line, at, "\r", end => {
    is_semicolon(line, end)
      or closes_string(line[end..], here)
      or (line[end] == '<' and (line.get(end + 1) == '/' or not here.is_in_string()))
      or (is_query and line[end..].starts_with("&amp;"))
  })

  rest = line[skip_spaces(line, whole.end)..]
  is_closed = here.is_in_string() or closes_setting(rest)
  found = if is_closed { whole } else { before_other_text(line[..whole.end], at, here) }

  // A shell's variables are written the same way, and then a command may follow.
  text = found.text(line)
  if not is_variable(name.text(line)) {
    return if is_closed or not has_arguments(text) { found } else { none }
  }

  is_among_settings = if name.text(line) == "PASSWORD" {
    is_closed or (part_before(line[..name.start]) is some(previous) and has_connection_key(previous))
  } else {
    here.format is not :shell and begins_field(rest)
  }

  if is_among_settings and not has_arguments(text) and not text.contains("&&") { found } else { none }
}

fn is_in_connection_string(line: [u8], name: Span, at: Int, here: Place) -> Bool {
  (text, lead) = (name.text(line), line[..name.start])
  if is_variable(text) and text != "PASSWORD" and not lead.ends_with(";") { return false }
  is_usual_name = text is "Password" | "Pwd" | "PWD"
  if lead.size > 1 and part_before(lead.trim_end()) is some(previous) {
    if lead.ends_with(";") { return previous.is_empty() or is_setting(previous) }

    // With a space, it might also be a comment, or a statement in a program or a script.
    if here.is_expression() { return is_usual_name and has_connection_key(previous) }
    is_statement = here.format is :shell and not here.is_in_string() and text[0] is 'a'..='z'
    return if is_statement { has_connection_key(previous) } else { is_setting(previous) }
  }

  // It may also be the first of the settings.
  if line[at - 1] != '=' or here.is_expression() { return false }
  end = syntax.up_to(line, at, setting_marks).end
  begins_setting(line[end..])
    and is_semicolon(line, end)
    and (here.is_in_string() or not line[at..end].contains(" #"))
    and (is_usual_name or has_connection_key(line[end..=syntax.up_to(line, end, "=").end]))
}

fn follows_setting(lead: [u8]) -> Bool {
  part_before(lead.trim_end()) is some(previous) and is_setting(previous)
}

// What stands before the semicolon that ends this text, back to any earlier one.
fn part_before(lead: [u8]) -> [u8]? {
  before = try lead.strip_suffix(";")
  before[(before.find_last(';') else -1) + 1..].trim()
}

fn has_connection_key(setting: [u8]) -> Bool {
  lower = setting.lower_ascii()
  connection_keys.any(key => lower.contains(key))
}

// It may also be a URL, or end in another string or a template.
fn is_setting(text: [u8]) -> Bool {
  text.has('=') or text.contains("://") or text is [.., '"' | '\'' | '}']
}

// What's inside Pwd={…}. A template's braces hold no value, though they may hold its name.
fn in_braces(line: [u8], at: Int, here: Place) -> Span? {
  if line.get(at) != '{' { return none }
  if here.is_template { return Span { start: at, end: at } }
  inside = syntax.up_to(line, at + 1, brace_ends)
  (text, rest) = (inside.text(line), try line[inside.end..].strip_prefix("\}"))
  if text.skip(0, spaced_name_bytes) == text.size and names.is_secret_name(text) { return none }
  is_all = rest is [] | [';' | ' ' | '\r' | '\\' | '<', ..]
    or rest.starts_with(syntax.xml_quote)
    or closes_string(rest, here)
    or closes_item(rest, here)
  if is_all { inside } else { none }
}

// A value that nothing closes ends where the text around its connection string goes on.
fn before_other_text(line: [u8], at: Int, here: Place) -> Span {
  syntax.unquoted(line, at, "\r", end => {
    begins_other_text(line[end..], here)
      or (blanks.has(line[end]) and syntax.begins_comment(line[end + 1..]))
  })
}

// Whether a name is written like an environment variable's. PWD is one of ODBC's.
fn is_variable(name: [u8]) -> Bool { name.has('_') or not (has_lowercase(name) or name == "PWD") }

fn has_lowercase(text: [u8]) -> Bool { text.any(byte => byte is 'a'..='z') }

// Whether a later word is an option, a path or one of a shell's operators.
fn has_arguments(text: [u8]) -> Bool {
  (text.cut(' ').1 else return false).words().any(later => {
    later is ['-' | '/', '-' | 'a'..='z', ..] | ['.', '/', ..] | ['&', '&', ..] | ['|' | '>', ..]
  })
}

// The one in &amp; doesn't count.
fn is_semicolon(line: [u8], at: Int) -> Bool {
  line[at] == ';' and not line[..at].ends_with("&amp")
}

// Each function below is given the rest of the line, from a mark that might end the value.

fn begins_other_text(rest: [u8], here: Place) -> Bool {
  begins_setting(rest) or begins_secret(rest) or closes_item(rest, here)
}

// A comma or an ampersand ends an argument, though not in Shop,2023 or Smith&Sons.
pub fn ends_argument(rest: [u8]) -> Bool {
  if rest is not [',' | '&', ..] { return false }
  not continues_password(rest[1..]) or rest.get(rest.skip(1, name_bytes)) is some('=' | ':')
}

// A command or an option seldom begins with a capital or a digit.
fn continues_password(rest: [u8]) -> Bool { rest is ['A'..='Z' | '0'..='9', ..] }

fn closes_string(rest: [u8], here: Place) -> Bool {
  match rest {
    ['"', ..] => true
    ['\'', ..] => not continues_word(rest[1..])
    // In source code, it may have opened on another line.
    ['`', ..] => here.quote == '`' or (here.is_expression() and not continues_word(rest[1..]))
    else => false
  }
}

// Another semicolon may be in a comment.
fn closes_setting(rest: [u8]) -> Bool {
  next = rest.strip_prefix(";") else return false
  begins_setting(rest) or next.trim_start() is [] | ['#' | '<' | '"' | '`', ..]
}

fn closes_item(rest: [u8], here: Place) -> Bool {
  here.is_in_brackets() and rest is [',' | ')' | ']' | '}', ..] and not continues_word(rest[1..])
}

fn continues_word(rest: [u8]) -> Bool { rest is ['a'..='z' | 'A'..='Z' | '0'..='9', ..] }

// As in `; User Id=`. A password is unlikely to have so plain a name in it by chance.
fn begins_setting(rest: [u8]) -> Bool {
  next = after_separator(rest) else return false
  name_end = next.skip(0, spaced_name_bytes)
  next[..name_end].trim().size >= 3 and next.get(name_end) == '='
}

// As in `&v2=`. Where fields are expected, any name will do.
pub fn begins_field(rest: [u8]) -> Bool {
  after_separator(rest) is some(next) and is_field(next)
}

pub fn is_field(text: [u8]) -> Bool {
  name_end = text.skip(0, field_name_bytes)
  name_end > 0 and text.get(name_end) == '='
}

// Whether this is a setting of the same sort: any field after a form's, or a variable after another.
fn begins_sibling(rest: [u8], name: [u8]) -> Bool {
  next = (after_separator(rest) else return false).trim_start()
  is_field(next) and (has_lowercase(name) or (begins_setting(rest) and next[0] is 'A'..='Z'))
}

// As in `&pw2=` or ` token: `.
fn begins_secret(rest: [u8]) -> Bool {
  next = (rest.strip_prefix(" ") else after_separator(rest)) else return false
  name_end = next.skip(0, name_bytes)
  next[name_end..] is ['=', ..] | [':', ' ', ..] and names.is_secret_name(next[..name_end])
}

fn after_separator(rest: [u8]) -> [u8]? {
  if rest is [';' | ',' | '&', ..] { rest.strip_prefix("&amp;") else rest[1..] } else { none }
}

fn begins_statement(rest: [u8]) -> Bool {
  begins_setting(rest) or rest.starts_with(";export ") or rest.starts_with("&&")
}

// As in `;psql -h db`. Outside a shell script, a lone word is more likely the rest of a password.
fn begins_command(rest: [u8], here: Place) -> Bool {
  if rest is not [';', ..] { return false }
  if rest.starts_with(";./") { return true }
  if here.format is :shell and rest is [_, 'a'..='z' | '/' | '$', ..] { return true }
  word_end = rest.skip(1, command_bytes)
  next = rest.skip(word_end, blanks)
  word_end < next < rest.size and not syntax.begins_comment(rest[next..])
}
