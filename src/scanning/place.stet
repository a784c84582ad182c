// What a name stands in, which helps to tell where its value ends.
import ./spans { Span }

// A file of properties has a setting on each line, and no commands.
pub type Format = code | shell | properties | other

const code_extensions: List<Text> = [
  ".c", ".cpp", ".cs", ".go", ".java", ".js", ".jsx", ".kt", ".mjs", ".php", ".pl", ".py", ".rb",
  ".rs", ".ts", ".tsx",
]

const shell_extensions: List<Text> = [".sh", ".bash", ".ksh", ".zsh"]
const properties_extensions: List<Text> = [".properties", ".ini", ".cnf"]

pub fn Format.of(path: Str, content: [u8]) -> Format {
  if code_extensions.any(ending => path.ends_with(ending)) { return :code }
  names_shell = content.starts_with("#!") and content.cut('\n').0.contains("sh")
  if names_shell or shell_extensions.any(ending => path.ends_with(ending)) { return :shell }

  // Another extension may follow, as in app.properties.old.
  name = "{path[(path.find_last('/') else -1) + 1..].lower_ascii()}."
  if properties_extensions.any(ending => name.contains("{ending}.")) { :properties } else { :other }
}

// A place in a line of a file, with the string and the number of brackets that are open there.
pub data Place {
  format: Format,
  at: Int = 0,
  quote: u8? = none,
  is_template: Bool = false,  // In that string, braces hold an expression, as they do in f"…".
  depth: Int = 0,
}

pub fn Place.is_code(self) -> Bool { @format is :code }

pub fn Place.is_in_string(self) -> Bool { @quote is not none }

pub fn Place.is_expression(self) -> Bool { @is_code() and not @is_in_string() }

pub fn Place.is_in_brackets(self) -> Bool { @quote is none and @depth > 0 }

pub fn Place.move_to(edit self, line: [u8], later: Int) {
  for at in replace(edit @at, later)..later {
    match line[at] {
      '"' | '\'' | '`' if line.get(at - 1) != '\\' => if @quote == line[at] {
        @quote = none
        @is_template = false
      } else if @quote is none and not is_apostrophe(line[..at + 1]) {
        @quote = line[at]
        @is_template = line[..at] is [.., '$' | 'f'] | [.., '$', '@']
      }
      '(' | '[' | '{' if @quote is none => @depth += 1
      ')' | ']' | '}' if @is_in_brackets() => @depth -= 1
      else => {}
    }
  }
}

// One letter before a quote is a string's prefix, as in f'…'.
fn is_apostrophe(text: [u8]) -> Bool {
  text is [.., first, second, '\''] and first.is_letter() and second.is_letter()
}

// What may come before a setting that has a line to itself, even one that's commented out.
const margin = ascii_set(" \t#;/-")

// This looks backward from the name, so that a long line isn't read again for each name in it.
pub fn begins_line(line: [u8], name: Span) -> Bool {
  lead = line[..name.start].trim_end()
  ["", "export", "set", "env", "arg"].any(word => {
    lead.last_items(word.size).equals_no_case_ascii(word)
      and lead[..lead.size - word.size].find_last_where(byte => not margin.has(byte)) is none
  })
}
