// A project's secret values. They're private to this module, which finds their copies and makes
// the only kind of text that a response may carry.

// A shorter value would turn up by chance in nearly any text.
pub const min_size = 4
pub const mask = "***"

// A value keeps its index for good.
pub type Secrets {
  values: List<Text> = [],
  value_set: Set<Text> = Set(),
  by_prefix: Map<u32, List<Int>> = Map(),  // The values' indexes, by their first four bytes.
}
  claim every value: Text { @value_set.has(value) == @values.has(value) }
  claim every i in 0..@values.size {
    @values[i].bytes.le32(0) is some(prefix)
      and @by_prefix.get(prefix) is some(indexes)
      and indexes.has(i)
  }

pub fn Secrets.new() -> Secrets { Secrets {} }

// package.stet lets only the vault call this.
pub fn Secrets.expose(self) -> [Text] { @values }

// The same for claims, which never run.
pub spec fn Secrets.all(self) -> [Text] { @values }

pub fn Secrets.count(self) -> Int { @values.size }

pub fn Secrets.size_of(self, index: Int) -> Int { @values[index].size }

pub fn Secrets.total_bytes(self) -> Int { @values.sum(value => value.size) }

// Does nothing if the value is known already.
pub fn Secrets.add(edit self, value: Str) {
  require value.size >= min_size
  claim @values == if (old @values).has(value) { old @values } else { old @values + [value] }

  if not @value_set.add(value) { return }
  prefix = value.bytes.le32(0) else panic("a value has at least four bytes")
  @by_prefix.get_or_insert(prefix, []).push(@values.size)
  @values.push(value)
}

// The indexes of the values that `text` begins with.
pub fn Secrets.beginning(self, text: [u8]) -> List<Int> {
  claim every i in 0..@values.size { result.has(i) == text.starts_with(@values[i]) }

  indexes = @by_prefix.get(text.le32(0) else return []) else return []
  indexes.filter(i => text.starts_with(@values[i]))
}

fn Secrets.any_in(self, text: [u8]) -> Bool {
  claim result == any value in @values { text.contains(value) }

  for at in 0..text.size {
    invariant every value in @values {
      every earlier in 0..at { not appears_at(text, value, earlier) }
    }

    if not @beginning(text[at..]).is_empty() { return true }
  }

  false
}

// Text that has been through `redact`.
pub type Redacted { text: Text }

pub Redacted is StandIn {
  fn stand_in(self) -> Text { @text }
  fn from_stand_in(take _text: Text) -> Redacted? { none }
}

// This is slow if many values begin alike, so a route calls it in `request.compute`.
pub fn Secrets.redact(self, text: Str) -> Redacted {
  claim every value in @values { not result.text.contains(value) }
  claim if every value in @values { not text.contains(value) } { result.text == text }

  if not @any_in(text) { return Redacted { text } }
  masked = @masked(text)

  // A mask and its neighbors could spell another secret.
  Redacted { text: if @any_in(masked) { mask } else { masked } }
}

// Puts one mask in place of each stretch of text that values cover, even where they overlap.
fn Secrets.masked(self, text: Str) -> Text {
  var out = List<u8>(), hidden_until = 0
  for at, byte in text.bytes {
    was_hidden = at < hidden_until
    for i in @beginning(text.bytes[at..]) { hidden_until = max(hidden_until, at + @values[i].size) }
    if at >= hidden_until { out.push(byte) } else if not was_hidden { out.extend(mask) }
  }

  out.into_text() else panic("a value covers whole characters")
}

const hint_size = 4
const min_size_for_hint = 20

const quotes = ascii_set("\"'`")
const separators = ascii_set(";,&?")

// A long value may end in a short password, if it was run together with other text. The signs of
// that are a quote, another setting, or several words that don't make a plain passphrase.
fn may_be_run_together(value: Str) -> Bool {
  value.find_in(quotes) is not none
    or (value.find_in(separators) is some(at) and value.bytes[at..].has('='))
    or (value.words().count() > 1 and not value.words().all(word => is_plain(word)))
}

// Letters alone, or a number that's too short to be a secret.
fn is_plain(word: [u8]) -> Bool {
  word.all(byte => byte.is_letter()) or (word.size < min_size and word.all(byte => byte.is_digit()))
}

// The end of a long value, as providers show it in their lists of keys. A short one shows nothing.
pub fn Secrets.hint(self, index: Int) -> Redacted {
  claim every value in @values { not result.text.contains(value) }
  claim if @values[index].char_count() < 20 or may_be_run_together(@values[index]) {
    result.text == "***"
  } else {
    result == @redact("***{@values[index].last_bytes(4)}")
  }

  whole = @values[index]
  @redact(
    if whole.char_count() < min_size_for_hint or may_be_run_together(whole) {
      mask
    } else {
      "{mask}{whole.last_bytes(hint_size)}"
    }
  )
}
