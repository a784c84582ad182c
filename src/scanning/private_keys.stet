// Chooses the line that a private key is known by. A line stays the same however a copy is indented
// or quoted.
import codec
import ../secrets { min_size }
import ./spans { Span, runs_of }

const base64_bytes = ascii_set_where(c => c is 'a'..='z' | 'A'..='Z' | '0'..='9' | '+' | '/' | '=')
const min_line_size = 32

// A line tells keys apart if it holds this many bytes besides their parameters.
const min_own_bytes = 16

// It's the middle line, unless that's taken up by parameters that other keys may share. Saved keys
// are known by this choice, so changing it would list them again.
pub fn own_line(content: [u8], body: Span) -> Span? {
  var lines = lines_in(content, body, min_line_size)
  middle = lines.size / 2
  usual = try lines.get(middle)

  // The last line may be short, and hold most of the key's own number.
  rest = Span { ..body, start: lines[lines.size - 1].end }
  if lines_in(content, rest, 1).max_by(run => run.size()) is some(last) { lines.push(last) }

  encoded = concat(lines.map(line => line.text(content)))
  digits = encoded.cut('=').0
  stray = Int(digits.size % 4 == 1)  // Such as the + that joins two strings.
  decoded = codec.from_base64(digits[..digits.size - stray]) else return usual
  layout = layout_of(decoded) else return usual
  start = lines[..middle].sum(line => line.size()) * 3 / 4
  end = start + usual.size() * 3 / 4
  shared = min(end, layout.parameters.end) - max(start, layout.parameters.start)
  if end - start - shared >= min_own_bytes { return usual }

  // Otherwise it's the line that has the middle of the key's own number.
  var place = (layout.own.start + layout.own.size() / 2) * 4 / 3
  for line in lines {
    if place < line.size() {
      return if line.size() >= min_size { line } else { usual }
    }

    place -= line.size()
  }

  panic("the key was decoded from these lines")
}

fn lines_in(content: [u8], part: Span, shortest: Int) -> List<Span> {
  runs_of(part.text(content), base64_bytes, shortest).map(run => {
    line = run.shifted(part.start)
    follows_escape = content[line.start - 1] == '\\'  // The n of \n isn't part of it.
    if follows_escape { Span { ..line, start: line.start + 1 } } else { line }
  })
}

// Where a decoded key has the parameters that it spells out, and its own number.
data Layout { parameters: Span, own: Span }

fn layout_of(key: [u8]) -> Layout? {
  whole = try field_at(key, 0)
  fields = fields_in(key, whole)
  match fields.map(field => field.kind) {
    // PKCS #8: a version, an algorithm with its parameters, and the key.
    [:integer, :sequence, :octets, ..] => spelled_out(key, fields[1], fields[2])
    // SEC 1: a version, the key, and its curve.
    [:integer, :octets, :curve, ..] => spelled_out(key, fields[2], fields[1])
    // DSA's own form: a version, p, q, g, the public number and the private one.
    [:integer, :integer, :integer, :integer, :integer, :integer] => Layout {
      parameters: Span { start: fields[1].content.start, end: fields[3].content.end },
      own: fields[5].content,
    }
    else => none
  }
}

// A curve that's only named, or the null that RSA has, isn't a sequence.
fn spelled_out(key: [u8], parameters: Field, own: Field) -> Layout? {
  if fields_in(key, parameters).last()?.kind != :sequence { return none }
  Layout { parameters: parameters.content, own: own.content }
}

// A value in DER, which is written as a tag, a length and its content.
data Field { kind: Kind, content: Span }
type Kind = integer | octets | sequence | curve | other

table kind_of(tag: u8) -> Kind {
  0x02 => :integer
  0x04 => :octets
  0x30 => :sequence
  0xa0 => :curve
  else => :other
}

// None if it's empty or cut off.
fn field_at(key: [u8], at: Int) -> Field? {
  (header_size, size) = match key[at..] {
    [_, 0..=0x7f, ..] => (2, Int(key[at + 1]))
    [_, 0x81, low, ..] => (3, Int(low))
    [_, 0x82, high, low, ..] => (4, Int(high) * 256 + low)
    else => return none
  }

  content = Span { start: at + header_size, end: at + header_size + size }
  if size == 0 or content.end > key.size { return none }
  Field { kind: kind_of(key[at]), content }
}

fn fields_in(key: [u8], outer: Field) -> List<Field> {
  var fields = List<Field>(), at = outer.content.start
  while field_at(key[..outer.content.end], at) is some(field) {
    fields.push(field)
    at = field.content.end
  }

  fields
}
