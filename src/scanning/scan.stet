// Scans a snapshot. It learns the new values first, and then looks for every copy of every value
// that the project has ever had, even where nothing marks that copy as a secret.
//
// Nothing is learned from a file in a skipped folder. Its copies still count, or skipping the
// folder would close a credential that's still there.
import error
import ../paths { ProjectPath }
import ../secrets { Secrets }
import ./copy_rule { holds_copy, is_copy_at }
import ./detect { Finding, Reason }
import ./excerpt
import ./spans { Span }

const max_values = 5_000
const max_value_bytes = 1 << 20  // for all of a project's values together
pub const max_copies = 20_000

// A shorter value doesn't count as part of a longer word, so "test" isn't found in "latest".
const min_size_inside_word = 8
const letters_and_digits = ascii_set_where(c => c is 'a'..='z' | 'A'..='Z' | '0'..='9')
const hex_digits = ascii_set("0123456789abcdefABCDEF")

pub data File { path: ProjectPath, content: Text }
pub data Sighting { line: Int, excerpt: Text }

// The copies of one value, by the path of their file.
pub type Copies = Map<Text, List<Sighting>>

pub data Scan {
  secrets: Secrets,           // The values that were known, and then the new ones.
  new_reasons: List<Reason>,  // One for each new value.
  copies: List<Copies>,       // One for each value.
  skipped_count: Int,         // How many files were in skipped folders.
}

// Whether `copies` has every file that holds a copy of the value, and none that lacks its bytes.
spec fn lists_files(copies: Copies, value: [u8], files: [File]) -> Bool {
  (every file in files {
    if holds_copy(file.content, value) { copies.has(file.path) }
  })
    and every path, _ in copies {
      any file in files { file.path == path and file.content.bytes.contains(value) }
    }
}

pub spec fn Scan.is_of(self, files: [File]) -> Bool {
  @copies.size == @secrets.all().size
    and every i, value in @secrets.all() { lists_files(@copies[i], value, files) }
}

// Whether the value is picked out in a file that's in none of the skipped folders.
pub spec fn is_picked_outside(value: [u8], files: [File], skip: [Text]) -> Bool {
  any file in files {
    (every folder in skip { not paths.is_inside(file.path, folder) })
      and any found in detect.findings_in(file.path, file.content) {
        found.span.text(file.content) == value
      }
  }
}

pub spec fn Scan.adds_only_outside(self, files: [File], skip: [Text]) -> Bool {
  opaque
  every i, value in @secrets.all() {
    if i >= @secrets.count() - @new_reasons.size { is_picked_outside(value, files, skip) }
  }
}

pub fn run(take known: Secrets, files: [File], skip: [Text] = []) -> Scan {
  // A value keeps its index, which is what ties it to its credential.
  claim if succeeds {
    (old known).all().is_prefix_of(result.secrets.all())
      and result.secrets.count() == (old known).count() + result.new_reasons.size
  }

  claim if succeeds { result.is_of(files) }
  claim if succeeds { result.adds_only_outside(files, skip) }

  // A skipped file needs these too, since they can make a copy of a short value inside a word.
  findings = files.map(file => detect.findings_in(file.path, file.content))
  sources = sources_outside(skip, files, findings)
  skipped_count = files.size - sources.size
  var scan = Scan { secrets: known, new_reasons: [], copies: [], skipped_count }

  // Context goes first, since it says exactly where a value ends. A random word that's mostly a
  // known value, such as -pVALUE, is then a copy of that and not a new one.
  scan.learn_named(sources)
  scan.learn_random(sources)
  scan.find_copies(files, findings)
  scan
}

// A file that values are learned from, with what's picked out in it.
data Source { content: Str, findings: [Finding] }

spec fn is_picked_in(value: [u8], sources: [Source]) -> Bool {
  any source in sources {
    any found in source.findings { found.span.text(source.content) == value }
  }
}

spec fn Source.is_outside(self, skip: [Text], files: [File]) -> Bool {
  every found in @findings { is_picked_outside(found.span.text(@content), files, skip) }
}

// This is the only place that knows which files are skipped.
fn sources_outside(skip: [Text], files: [File], findings: [List<Finding>]) -> List<Source> {
  proved require findings.size == files.size
  proved require every at, file in files {
    findings[at] == detect.findings_in(file.path, file.content)
  }

  claim every source in result { source.is_outside(skip, files) }

  var sources = List<Source>()
  for at, file in files {
    invariant every source in sources { source.is_outside(skip, files) }

    if skip.any(folder => paths.is_inside(file.path, folder)) { continue }
    sources.push(Source { content: file.content, findings: findings[at] })
  }

  sources
}

// It has the earlier scan's values, and then only ones from these sources, each with its reason.
spec fn Scan.grows_from(self, earlier: Scan, sources: [Source]) -> Bool {
  earlier.secrets.all().is_prefix_of(@secrets.all())
    and @secrets.count() - @new_reasons.size == earlier.secrets.count() - earlier.new_reasons.size
    and every i, value in @secrets.all() {
      if i >= earlier.secrets.count() { is_picked_in(value, sources) }
    }
}

// Learns the values that their context marks, and private keys.
fn Scan.learn_named(edit self, sources: [Source]) {
  claim if succeeds { @grows_from(old self, sources) }

  for source in sources {
    invariant @grows_from(old self, sources)

    for found in source.findings {
      invariant @grows_from(old self, sources)

      if found.reason is not :randomness { @learn(found.span.text(source.content), found.reason) }
    }
  }
}

// Learns the random words that aren't mostly known values. The shortest come first, so that a key
// is learned before any word that has it inside.
fn Scan.learn_random(edit self, sources: [Source]) {
  claim if succeeds { @grows_from(old self, sources) }

  for word in new_random_words(@secrets, sources).sorted_by(word => word.size) {
    invariant @grows_from(old self, sources)

    // `new_random_words` couldn't know the shorter words that this loop has learned since.
    if not is_mostly(secret_bytes(@secrets, word)) { @learn(word, :randomness) }
  }
}

// The random words that aren't mostly known values. Each is judged in its file, since a known value
// may reach past the word's ends, and the word alone wouldn't show that.
fn new_random_words(known: Secrets, sources: [Source]) -> List<[u8]> {
  from sources
  claim every word in result { is_picked_in(word, sources) }

  var words = List<[u8]>()
  for source in sources {
    random = source.findings.filter(found => found.reason is :randomness)
    if random.is_empty() { continue }
    is_secret = secret_bytes(known, source.content)
    for Finding { span, .. } in random {
      if not is_mostly(is_secret[span.start..span.end]) { words.push(span.text(source.content)) }
    }
  }

  words
}

fn is_mostly(is_secret: [Bool]) -> Bool {
  is_secret.count(is_known => is_known) * 2 > is_secret.size
}

pub fn too_many() -> error.Error {
  error.new(422, "The project would have too many secrets or copies.", code: "too_many_secrets")
}

fn Scan.learn(edit self, picked: [u8], reason: Reason) {
  claim (old @secrets).all().is_prefix_of(@secrets.all())
  claim if succeeds {
    @secrets.count() - @new_reasons.size == (old @secrets).count() - old @new_reasons.size
  }

  claim every i, value in @secrets.all() {
    if i >= (old @secrets).count() { value.bytes == picked }
  }

  count = @secrets.count()
  @secrets.add(picked.utf8() else panic("ASCII marks a value's ends"))
  if @secrets.count() == count { return }
  if @secrets.count() > max_values or @secrets.total_bytes() > max_value_bytes { fail too_many() }
  @new_reasons.push(reason)
}

fn secret_bytes(known: Secrets, content: [u8]) -> List<Bool> {
  claim result.size == content.size
  claim every value in known.all() {
    every at in 0..content.size {
      if appears_at(content, value, at) { result[at] }
    }
  }

  var is_secret = List<Bool>(), end = 0
  for at in 0..content.size {
    invariant every value in known.all() {
      every earlier in 0..at {
        if appears_at(content, value, earlier) { is_secret[earlier] }
      }
    }

    here = known.beginning(content[at..])
    for done, value in here {
      invariant done == 0 or end > at

      end = max(end, at + known.size_of(value))
    }

    is_secret.push(at < end)
  }

  is_secret
}

fn Scan.find_copies(edit self, files: [File], findings: [List<Finding>]) {
  claim if succeeds { @is_of(files) }

  @copies = List.filled(@secrets.count(), Map())
  var room = max_copies
  for at, file in files {
    invariant every i, value in @secrets.all() { lists_files(@copies[i], value, files[..at]) }

    @add_copies(file, findings[at], edit room)
  }
}

// No file is dropped, and the only one that may be added is this one, if it has the value's bytes.
spec fn adds_at_most(earlier: Copies, later: Copies, file: File, value: [u8]) -> Bool {
  (every path, _ in earlier { later.has(path) }) and every path, _ in later {
    earlier.has(path) or (path == file.path and file.content.bytes.contains(value))
  }
}

fn Scan.add_copies(edit self, file: File, findings: [Finding], edit room: Int) {
  proved require @copies.size == @secrets.count()
  claim @copies.size == old @copies.size
  claim every i, value in @secrets.all() {
    if succeeds and holds_copy(file.content, value) { @copies[i].has(file.path) }
  }

  claim every i, value in @secrets.all() { adds_at_most((old @copies)[i], @copies[i], file, value) }

  content = file.content.bytes
  is_secret = with_unlearned(secret_bytes(@secrets, content), findings)
  detected = Set.of(findings.map(found => found.span))
  var line = 1
  for at, byte in content {
    invariant every i, value in @secrets.all() {
      every earlier in 0..at {
        if is_copy_at(content, value, earlier) { @copies[i].has(file.path) }
      }
    }

    invariant every i, value in @secrets.all() {
      adds_at_most((old @copies)[i], @copies[i], file, value)
    }

    if byte == '\n' { line += 1 }
    if not is_secret[at] { continue }
    here = @secrets.beginning(content[at..])
    spec so_far = @copies
    for done, index in here {
      invariant every i, value in @secrets.all() {
        adds_at_most(so_far[i], @copies[i], file, value)
      }

      invariant every i, value in @secrets.all() {
        if here[..done].has(i) and is_copy_at(content, value, at) { @copies[i].has(file.path) }
      }

      prove appears_at(content, @secrets.all()[index], at)
      prove content.contains(@secrets.all()[index])
      span = Span { start: at, end: at + @secrets.size_of(index) }
      if is_short_and_inside_word(content, span) and not detected.has(span) { continue }
      if room == 0 { fail too_many() }
      room -= 1
      sighting = Sighting { line, excerpt: excerpt.around(content, is_secret, span) }
      @copies[index].get_or_insert(file.path, []).push(sighting)
    }
  }
}

// Also marks what a skipped file would have added, which nothing could mask later. Any other file's
// findings are known values by now, or mostly so.
fn with_unlearned(take is_secret: List<Bool>, findings: [Finding]) -> List<Bool> {
  claim result.size == (old is_secret).size
  claim every at, is_known in old is_secret {
    if is_known { result[at] }
  }

  unlearned = findings.filter(found => not is_mostly(is_secret[found.span.start..found.span.end]))
  for Finding { span, .. } in unlearned {
    for at in span.start..span.end { is_secret[at] = true }
  }

  is_secret
}

fn is_short_and_inside_word(content: [u8], span: Span) -> Bool {
  proved require 0 <= span.start <= span.end <= content.size
  claim result == not copy_rule.counts(content, span.start, span.end)

  if span.size() >= min_size_inside_word { return false }
  is_letter_or_digit_at(content, span.end)
    or (is_letter_or_digit_at(content, span.start - 1)
      and not ends_in_option_or_escape(content[..span.start]))
}

// As in -p, \n or %3D, none of which is part of the word that follows it.
fn ends_in_option_or_escape(lead: [u8]) -> Bool {
  match lead {
    [.., before, '-', _] if before == '-' or letters_and_digits.has(before) => false
    [.., '-' | '\\', last] => last.is_letter()
    [.., '%', high, low] => hex_digits.has(high) and hex_digits.has(low)
    else => false
  }
}

fn is_letter_or_digit_at(content: [u8], at: Int) -> Bool {
  content.get(at) is some(byte) and letters_and_digits.has(byte)
}
