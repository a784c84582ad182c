// Scans a snapshot. It learns the new values first, and then looks for every copy of every value
// that the project has ever had, even where nothing marks that copy as a secret.
//
// Nothing is learned from a file in a skipped folder. Its copies still count, or skipping the
// folder would close a credential that's still there.
import error
import ../paths { ProjectPath }
import ../secrets { Secrets }
import ./copy_rule { holds_copy, is_copy_at }
import ./detect { Finding, Reason }
import ./excerpt
import ./spans { Span }

const max_values = 5_000
const max_value_bytes = 1 << 20  // for all of a project's values together
pub const max_copies = 20_000

// A shorter value doesn't count as part of a longer word, so "test" isn't found in "latest".
const min_size_inside_word = 8
const letters_and_digits = ascii_set_where(c => c is 'a'..='z' | 'A'..='Z' | '0'..='9')
const hex_digits = ascii_set("0123456789abcdefABCDEF")

pub data File { path: ProjectPath, content: Text }
pub data Sighting { line: Int, excerpt: Text }

// The copies of one value, by the path of their file.
pub type Copies = Map<Text, List<Sighting>>

pub data Scan {
  secrets: Secrets,           // The values that were known, and then the new ones.
  new_reasons: List<Reason>,  // One for each new value.
  copies: List<Copies>,       // One for each value.
  skipped_count: Int,         // How many files were in skipped folders.
}

// Whether `copies` has every file that holds a copy of the value, and none that lacks its bytes.
spec fn lists_files(copies: Copies, value: [u8], files: [File]) -> Bool {
  (every file in files {
    if holds_copy(file.content, value) { copies.has(file.path) }
  })
    and every path, _ in copies {
      any file in files { file.path == path and file.content.bytes.contains(value) }
    }
}

pub spec fn Scan.is_of(self, files: [File]) -> Bool {
  @copies.size == @secrets.all().size
    and every i, value in @secrets.all() { lists_files(@copies[i], value, files) }
}

// Whether the value is picked out in a file that's in none of the skipped folders.
pub spec fn is_picked_outside(value: [u8], files: [File], skip: [Text]) -> Bool {
  any file in files {
    (every folder in skip { not paths.is_inside(file.path, folder) })
      and any found in detect.findings_in(file.path, file.content) {
        found.span.text(file.content) == value
      }
  }
}

pub spec fn Scan.adds_only_outside(self, files: [File], skip: [Text]) -> Bool {
  opaque
  every i, value in @secrets.all() {
    if i >= @secrets.count() - @new_reasons.size { is_picked_outside(value, files, skip) }
  }
}

pub fn run(take known: Secrets, files: [File], skip: [Text] = []) -> Scan {
  // A value keeps its index, which is what ties it to its credential.
  claim if succeeds {
    (old known).all().is_prefix_of(result.secrets.all())
      and result.secrets.count() == (old known).count() + result.new_reasons.size
  }

  claim if succeeds { result.is_of(files) }
  claim if succeeds { result.adds_only_outside(files, skip) }

  is_skipped = files.map(file => skip.any(folder => paths.is_inside(file.path, folder)))
  skipped_count = is_skipped.count(skipped => skipped)
  var scan = Scan { secrets: known, new_reasons: [], copies: [], skipped_count }

  // A skipped file needs these too, since they can make a copy of a short value inside a word.
  findings = files.map(file => detect.findings_in(file.path, file.content))

  // Context goes first, since it says exactly where a value ends. A random word that's mostly a
  // known value, such as -pVALUE, is then a copy of that and not a new one.
  for at, file in files {
    invariant scan.adds_only_outside(files, skip)

    if is_skipped[at] { continue }
    for found in findings[at] {
      invariant scan.adds_only_outside(files, skip)

      prove is_picked_outside(found.span.text(file.content), files, skip)
      if found.reason is not :randomness { scan.learn(file, found) }
    }
  }

  for (at, found) in new_random_words(scan.secrets, files, findings) {
    invariant scan.adds_only_outside(files, skip)

    if is_skipped[at] { continue }
    prove is_picked_outside(found.span.text(files[at].content), files, skip)
    word = found.span.text(files[at].content)
    if not is_mostly(secret_bytes(scan.secrets, word)) { scan.learn(files[at], found) }
  }

  scan.copies = List.filled(scan.secrets.count(), Map())
  var room = max_copies
  for at, file in files {
    invariant every i, value in scan.secrets.all() {
      lists_files(scan.copies[i], value, files[..at])
    }

    scan.add_copies(file, findings[at], is_skipped[at], edit room)
  }

  scan
}

// The random words that aren't mostly known values, each with the index of its file. The shortest
// come first, so that a key is learned before any word that has it inside.
fn new_random_words(
  known: Secrets,
  files: [File],
  findings: [List<Finding>],
) -> List<(Int, Finding)> {
  claim every (at, found) in result { findings.get(at) is some(of_file) and of_file.has(found) }

  var words = List<(Int, Finding)>()
  for at, file in files {
    in_file = findings[at].filter(found => found.reason is :randomness)
    if in_file.is_empty() { continue }
    is_secret = secret_bytes(known, file.content)
    for found in in_file {
      if not is_mostly(is_secret[found.span.start..found.span.end]) { words.push((at, found)) }
    }
  }

  words.sorted_by(((_, found)) => found.span.end - found.span.start)
}

fn is_mostly(is_secret: [Bool]) -> Bool {
  is_secret.count(is_known => is_known) * 2 > is_secret.size
}

pub fn too_many() -> error.Error {
  error.new(422, "The project would have too many secrets or copies.", code: "too_many_secrets")
}

fn Scan.learn(edit self, file: File, found: Finding) {
  claim (old @secrets).all().is_prefix_of(@secrets.all())
  claim if succeeds {
    @secrets.count() - @new_reasons.size == (old @secrets).count() - old @new_reasons.size
  }

  claim every i, value in @secrets.all() {
    if i >= (old @secrets).count() { value.bytes == found.span.text(file.content) }
  }

  count = @secrets.count()
  @secrets.add(found.span.text(file.content).utf8() else panic("ASCII marks a value's ends"))
  if @secrets.count() == count { return }
  if @secrets.count() > max_values or @secrets.total_bytes() > max_value_bytes { fail too_many() }
  @new_reasons.push(found.reason)
}

fn secret_bytes(known: Secrets, content: [u8]) -> List<Bool> {
  claim result.size == content.size
  claim every value in known.all() {
    every at in 0..content.size {
      if appears_at(content, value, at) { result[at] }
    }
  }

  var is_secret = List<Bool>(), end = 0
  for at in 0..content.size {
    invariant every value in known.all() {
      every earlier in 0..at {
        if appears_at(content, value, earlier) { is_secret[earlier] }
      }
    }

    here = known.beginning(content[at..])
    for done, value in here {
      invariant done == 0 or end > at

      end = max(end, at + known.size_of(value))
    }

    is_secret.push(at < end)
  }

  is_secret
}

// No file is dropped, and the only one that may be added is this one, if it has the value's bytes.
spec fn adds_at_most(earlier: Copies, later: Copies, file: File, value: [u8]) -> Bool {
  (every path, _ in earlier { later.has(path) }) and every path, _ in later {
    earlier.has(path) or (path == file.path and file.content.bytes.contains(value))
  }
}

fn Scan.add_copies(edit self, file: File, findings: [Finding], is_skipped: Bool, edit room: Int) {
  proved require @copies.size == @secrets.count()
  claim @copies.size == old @copies.size
  claim every i, value in @secrets.all() {
    if succeeds and holds_copy(file.content, value) { @copies[i].has(file.path) }
  }

  claim every i, value in @secrets.all() { adds_at_most((old @copies)[i], @copies[i], file, value) }

  content = file.content.bytes
  var is_secret = secret_bytes(@secrets, content)
  if is_skipped { is_secret = with_unlearned(is_secret, findings) }
  detected = Set.of(findings.map(found => found.span))
  var line = 1
  for at, byte in content {
    invariant every i, value in @secrets.all() {
      every earlier in 0..at {
        if is_copy_at(content, value, earlier) { @copies[i].has(file.path) }
      }
    }

    invariant every i, value in @secrets.all() {
      adds_at_most((old @copies)[i], @copies[i], file, value)
    }

    if byte == '\n' { line += 1 }
    if not is_secret[at] { continue }
    here = @secrets.beginning(content[at..])
    spec so_far = @copies
    for done, index in here {
      invariant every i, value in @secrets.all() {
        adds_at_most(so_far[i], @copies[i], file, value)
      }

      invariant every i, value in @secrets.all() {
        if here[..done].has(i) and is_copy_at(content, value, at) { @copies[i].has(file.path) }
      }

      prove appears_at(content, @secrets.all()[index], at)
      prove content.contains(@secrets.all()[index])
      span = Span { start: at, end: at + @secrets.size_of(index) }
      if is_short_and_inside_word(content, span) and not detected.has(span) { continue }
      if room == 0 { fail too_many() }
      room -= 1
      sighting = Sighting { line, excerpt: excerpt.around(content, is_secret, span) }
      @copies[index].get_or_insert(file.path, []).push(sighting)
    }
  }
}

// Also marks the secrets that a skipped file would have added, which nothing could mask later.
fn with_unlearned(is_secret: [Bool], findings: [Finding]) -> List<Bool> {
  claim result.size == is_secret.size
  claim every at, is_known in is_secret {
    if is_known { result[at] }
  }

  var is_masked = copy is_secret
  for Finding { span, .. } in findings {
    if is_mostly(is_secret[span.start..span.end]) { continue }
    for at in span.start..span.end { is_masked[at] = true }
  }

  is_masked
}

fn is_short_and_inside_word(content: [u8], span: Span) -> Bool {
  proved require 0 <= span.start <= span.end <= content.size
  claim result == not copy_rule.counts(content, span.start, span.end)

  if span.end - span.start >= min_size_inside_word { return false }
  is_letter_or_digit_at(content, span.end)
    or (is_letter_or_digit_at(content, span.start - 1)
      and not ends_in_option_or_escape(content[..span.start]))
}

// As in -p, \n or %3D, none of which is part of the word that follows it.
fn ends_in_option_or_escape(lead: [u8]) -> Bool {
  match lead {
    [.., before, '-', _] if before == '-' or letters_and_digits.has(before) => false
    [.., '-' | '\\', last] => last.is_letter()
    [.., '%', high, low] => hex_digits.has(high) and hex_digits.has(low)
    else => false
  }
}

fn is_letter_or_digit_at(content: [u8], at: Int) -> Bool {
  content.get(at) is some(byte) and letters_and_digits.has(byte)
}
