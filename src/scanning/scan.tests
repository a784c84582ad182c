import random
import sim
import ./samples { picked, scan_of, text_of }

fn excerpt_of(content: Str) -> Text { scan_of([content]).copies[0].values()[0][0].excerpt }

test "identical values are grouped, even where nothing marks a copy as secret" {
  scan = scan_of(["#!/bin/sh\n./login tulip7", "PASSWORD=tulip7\nTOKEN=Tulip7\nOLD_PW=tulip7"])
  expect scan.new_reasons == [:context, :context]
  expect scan.copies[0].map((path, copies) => (copy path, copies.map(each => each.line)))
    == [("0", [2]), ("1", [1, 3])]
}

test "a value from an earlier snapshot is found anywhere" {
  first = scan_of(["PASSWORD=tulip777"])
  leftover = scan_of([each("# was tulip777", "xtulip777x")], first.secrets)
  expect leftover.new_reasons.is_empty() and leftover.copies[0].size == 1
  expect scan_of(["nothing"], first.secrets).copies[0].is_empty()
}

test "a short value inside another word isn't a copy, unless its context says so" {
  expect scan_of(["PASSWORD=test", "image: app:latest", "mysql -ptest"]).copies[0].keys()
    == ["0", "2"]

  // The last 1,000 bytes of a placeholder are read again, here from the middle of a word.
  expect scan_of(["mysql TOKEN='$(x{"-ptest".pad_end(1_000)}'"]).copies[0].keys() == ["0"]
}

test "a random value is one credential, whatever touches it" {
  key = "q7Zp2LmX9vRt4KbW8nYc"
  expect scan_of(["run -k{key}!x", "TOKEN={key}!x"]).new_reasons == [:context]
  expect scan_of(["run {key}", "PASSWORD=Zp2L"]).new_reasons == [:context, :randomness]
}

// A key that its randomness gives away, with a digit in every third place.
fn random_key(seed: u8) -> Text {
  var rng = random.new(u64(seed))
  alphabets = ["0123456789", "abcdefghijklmnopqrstuvwxyz", "ABCDEFGHIJKLMNOPQRSTUVWXYZ"]
  List
    .filled_by(32, at => {
      alphabet = alphabets[(at + Int(seed)) % 3]
      alphabet[rng.below(alphabet.size)]
    })
    .utf8_lossy()
}

// What may stand before a key and after it, and is plainly no part of it.
const key_places: List<(Text, Text)> = [
  ("", ""),
  ("run ", " now"),
  ("run -k", ""),
  ("run --key=", ""),
  (`"a\n`, `\n"`),
  (`"a\t`, `"`),
  ("a%3D", "%26b"),
  ("a%2f", ""),
  ("$HOST/hooks/", ""),
  ("location /api/v1/", "/send"),
  ("https://example.com/a/", "?b=c"),
  ("# It was ", "."),
  ("TOKEN=", ""),
]

test "a key is known by itself, wherever it's first seen" (seed: u8) {
  key = random_key(seed)
  wrong = key_places.filter(((lead, tail)) => {
    later = scan_of([key], scan_of(["{lead}{key}{tail}"]).secrets)
    later.copies.size != 1 or not later.new_reasons.is_empty()
  })

  expect wrong == []
}

test "a key's copies are one credential, in any order and in one file or two" (seed: u8) {
  key = random_key(seed)
  places = key_places + [("old_", ""), ("", "-live"), ("x/", "")]
  wrong = places.filter(((lead, tail)) => {
    other = "{lead}{key}{tail}"
    [
      scan_of([key, other]),
      scan_of([other, key]),
      scan_of(["{key}\n{other}"]),
      scan_of(["{other}\n{key}"]),
    ].any(scan => scan.copies.size != 1 or scan.copies[0].values().sum(lines => lines.size) != 2)
  })

  expect wrong == []
}

expect excerpt_of("a\n  DB_PASSWORD=tulip7\r\nb") == "DB_PASSWORD=***"
expect excerpt_of("url: postgres://app:tulip7@db/shop") == "url: …://…:***@…/…"
expect excerpt_of("define('DB_PASSWORD', 'a b;c=d');") == "…('DB_PASSWORD', '***');"

expect excerpt_of("<password><![CDATA[tulip7]]></password>") == "<password><…[…[***]]></…>"

test "an excerpt keeps its secret's own name" {
  shape = each(
    `DB_PASSWORD="***"`,
    `"dbPassword": "***",`,
    `{"…":"…","password":"***"}`,
    "… --password ***",
    "… DB_PASSWORD=***",
    "<password>***</…>",
  )
  expect excerpt_of(shape.replace("…", "run").replace("***", "tulip7")) == shape
}

expect excerpt_of("PIN=sunshine TOKEN=tulip7 PW=daisy8 # was: poppy")
  == "PIN=… TOKEN=*** …=*** # …: …"

// Ways to write two values side by side, which are OTHER and a known secret.
const pairs: List<Text> = [
  "OTHER tulip7",
  "OTHER, tulip7",
  "[OTHER, tulip7]",
  "(OTHER, tulip7)",
  "change(OTHER, tulip7)",
  "a ? OTHER : tulip7",
  "a?OTHER:tulip7",
  "? OTHER : tulip7",
  "OTHER == a or tulip7 == a",
  "case OTHER: tulip7",
  "OTHER # tulip7",
  "OTHER; PW=tulip7",
  "OTHER | login tulip7",
  "curl -u OTHER: -d tulip7",
  "https://OTHER:tulip7@example.com",
]

test "an excerpt is the same whatever other value stands before its secret" (picks: [u8; 3]) {
  parts: List<Text> = ["moon", "Light", "my", "old", "secret", "password", "Token", "_", "-", "."]
  word = "a{text_of(parts, picks)}"
  var known = Secrets(), wrong = List<Text>()
  known.add("tulip7")
  for pair in pairs {
    for lead in ["", "run ", "a = ", "a: ", "# was "] {
      for quote in ["", "'", "\""] {
        line = "{lead}{pair.replace("tulip7", "{quote}tulip7{quote}")}"
        excerpts = [word, "moon"].map(other => {
          scan = scan_of([line.replace("OTHER", "{quote}{other}{quote}")], known)
          copy scan.copies[0].values()[0][0].excerpt
        })

        if excerpts[0] != excerpts[1] or excerpts[1].contains("moon") {
          wrong.push(copy excerpts[0])
        }
      }
    }
  }

  expect wrong == []
}

test "a snapshot with too many copies is refused, and not cut short" {
  expect scan_of(["pw=tulip7\n".repeat(20_000)]).copies[0].values()[0].size == 20_000
  expect scan_of(["pw=tulip7\n".repeat(20_001)]) fails error.Error { status: 422, .. }
}

test "whatever a file holds, each new value has a copy, and no excerpt shows it" (
  pieces: List<u8>,
) {
  parts: List<Text> = [
    "token",
    "pw=",
    "pw: ",
    "name: pw\nvalue:",
    "tulip7",
    "é",
    "\u{feff}",
    "\n",
    "\r",
    " ",
    "'",
    "\"",
    "\\",
    "-p",
    "\\n",
    "%3D",
    "a://b:",
    "@",
    "<",
    ">",
    "pw:\n ",
    "<pw>",
    "<![CDATA[",
    "]]>",
    "\u{a0}",
    "q7Zp2LmX9vRt4KbW8nYc",
    "-----BEGIN PRIVATE KEY-----",
    "-----END ",
    ".",
  ]
  content = text_of(parts, pieces)
  for copies in scan_of([content]).copies {
    expect copies.get("0") is some(sightings)
      and sightings.all(
        each => each.excerpt.contains("***")
          and not each.excerpt.contains("tulip7")
          and not each.excerpt.contains("q7Zp")
      )
  }
}

// A plain model of which copies count. It shares no code with the scan.
fn modeled_lines(content: Str, value: Str) -> List<Int> {
  var found = List<Int>()
  for index, line in content.lines() {
    for at in 0..line.size {
      after = line.bytes[at..].strip_prefix(value) else continue
      if value.size >= 8 or stands_alone(line.bytes[..at], after) { found.push(index + 1) }
    }
  }

  found
}

fn stands_alone(before: [u8], after: [u8]) -> Bool {
  if after.first() is some('a'..='z' | 'A'..='Z' | '0'..='9') { return false }
  lead = concat(["   ", before]).lower_ascii()
  match lead.last_items(3) {
    ['a'..='z' | '0'..='9' | '-', '-', 'a'..='z'] => false
    [_, '-' | '\\', 'a'..='z'] => true
    ['%', '0'..='9' | 'a'..='f', '0'..='9' | 'a'..='f'] => true
    [_, _, 'a'..='z' | '0'..='9'] => false
    else => true
  }
}

// The line of each copy that a scan finds, of a value that an earlier snapshot had.
fn scanned_lines(content: Str, value: Str, path: Str = "run.sh") -> List<Int> {
  var known = Secrets()
  known.add(value)
  scan = run(known, [File { path, content }])
  sightings = scan.copies[0].get(path) else return []
  sightings.map(sighting => sighting.line)
}

// One of each kind of character that may stand beside a value, and nothing at all.
const neighbors: List<Text> = ["", " ", "\n", "-", "\\", "%", "_", "f", "F", "g", "G", "3", "é"]

test "a short value is a copy unless it's in a longer word, whatever three characters lead it" {
  (first, second, third) = (each(neighbors), each(neighbors), each(neighbors))
  content = "{first}{second}{third}daisy88"
  expect scanned_lines(content, "daisy88") == modeled_lines(content, "daisy88")
}

test "every copy of a known value is found in any file, and nothing else is" (
  places: List<(u8, u8, u8)>,
) {
  value = each("test", "3d3d", "-pw!", "café", "daisy88", "daisy888")
  path = sim.one_of(["run.sh", "app.py", ".env"])
  leads: List<Text> = [
    "", "la", "-p", "-K", "-4", "--p", "\\n", "\\T", "\\0", "%3D", "%0a", "%20", "%s", "%g1",
  ]
  var content = ""
  for (before, lead, after) in places {
    content.add("{picked(neighbors, before)}{picked(leads, lead)}{value}{picked(neighbors, after)}")
  }

  expect scanned_lines(content, value, path) == modeled_lines(content, value)
}

// Values that begin alike, end alike, hold one another, or overlap each other or themselves.
const tangled: List<Text> = [
  "abab", "ababa", "abababab", "ababababa", "babababa", "abab-cd", "abab-cdcd", "b-cd", "cdcd",
  "cdcd-abab", "-cd-", "ababé",
]

const fragments: List<Text> = ["ab", "abab", "a", "cd", "cdcd", "-", "-p", "%3D", "é", " ", "\n"]

// The files that have copies of the value, each with their lines.
fn modeled_copies(contents: [Text], value: Str) -> List<(Text, List<Int>)> {
  by_file = List.filled_by(contents.size, at => ("{at}", modeled_lines(contents[at], value)))
  by_file.filter(((_, lines)) => not lines.is_empty())
}

fn lines_by_file(copies: Copies) -> List<(Text, List<Int>)> {
  copies.map((path, sightings) => (copy path, sightings.map(sighting => sighting.line)))
}

// Expects a scan to find just what the model does for each value, as if the others weren't there.
fn expect_modeled_copies(values: [Text], contents: [Text]) {
  var known = Secrets()
  for value in values { known.add(value) }
  expected = values.map(value => modeled_copies(contents, value))
  if expected.sum(copies => copies.sum(((_, lines)) => lines.size)) > 20_000 {
    expect scan_of(contents, known) fails error.Error { status: 422, .. }
  } else {
    expect scan_of(contents, known).copies.map(lines_by_file) == expected
  }
}

test "copies that overlap each count toward the limit" {
  expect_modeled_copies(["abababab", "babababa"], ["{"ab".repeat(10_003)}{each("a", "ab")}"])
}

test "of any two values that overlap or begin alike, neither hides the other" {
  contents = tangled.flat_map(left => tangled.map(right => "{left}{right}\n{left}-{right}"))
  for first in tangled {
    for second in tangled {
      if first != second { expect_modeled_copies([first, second], contents) }
    }
  }
}

test "each of several tangled values gets its own copies, in each file" (
  picks: List<u8>,
  files: List<List<u8>>,
) {
  values = Set.of(picks.map(pick => picked(tangled, pick))).keys()
  pieces = tangled + fragments
  expect_modeled_copies(values, files.map(file => text_of(pieces, file)))
}

test "tangled values that are new in a snapshot are kept apart, and found in its earlier files" {
  (settings, script) = (tangled.map(value => "PW='{value}'").join("\n"), tangled.join("\n"))
  scan = scan_of([script, settings])
  expect scan.new_reasons.size == tangled.size
  expect scan.copies.map(lines_by_file)
    == tangled.map(value => modeled_copies([script, settings], value))
}

test "a snapshot with too many values, or too many bytes of them, is refused" {
  lines = List.filled_by(5_001, i => "pw=tulip{i.zero_pad(4)}")
  full = scan_of([lines[..5_000].join("\n")])
  expect full.copies.size == 5_000
  expect scan_of([lines[5_000]], full.secrets) fails error.Error { status: 422, .. }

  large = scan_of(["pw=a{"b".repeat((1 << 20) - 5)}"])
  expect scan_of(["pw=rose"], large.secrets).copies.size == 2
  expect scan_of(["pw=tulip"], large.secrets) fails error.Error { status: 422, .. }
}

// One secret for each way of picking one out.
const one_of_each: List<Text> = [
  "PW=tulip7",
  "run q7Zp2LmX9vRt4KbW8nYc",
  "-----BEGIN PRIVATE KEY-----\n{"Hd3Jk8Ws".repeat(8)}\n-----END PRIVATE KEY-----",
]

test "a skipped file adds no value, however that would be picked out" {
  files = [File { path: "vendor/a", content: each(one_of_each) }]
  expect run(Secrets(), files).new_reasons.size == 1
  expect run(Secrets(), files, ["vendor"]).new_reasons == []
}

test "a short value that only its context marks is still a copy in a skipped file" {
  file = File { path: "vendor/a", content: "mysql TOKEN='$(x{"-ptest".pad_end(1_000)}'" }
  expect run(scan_of(["PW=test"]).secrets, [file], ["vendor"]).copies[0].keys() == ["vendor/a"]
}

// Each of these is picked out, is a copy of one that is, or is part of a longer word.
const skippable_lines: List<Text> = one_of_each
  + ["TOKEN=daisy8", "login tulip7", "mysql -pdaisy8", "xtulip7", "x/q7Zp2LmX9vRt4KbW8nYc"]

type Picks = List<u8> where it.size <= 8

fn file_of(path: ProjectPath, picks: [u8]) -> File {
  File { path, content: text_of(skippable_lines, picks, "\n") }
}

test "a scan learns as if skipped files weren't sent, and finds copies as if they weren't skipped" (
  earlier: Picks,
  before: Picks,
  own: Picks,
  after: Picks,
) {
  known = run(Secrets(), [file_of("old", earlier)]).secrets
  files = [file_of("lib/a", before), file_of("web/a", own), file_of("web/lib/a", after)]
  scan = run(known, files, ["lib", "web/lib"])
  alone = run(known, files[1..2])
  expect scan.skipped_count == 2
  expect scan.secrets.expose() == alone.secrets.expose() and scan.new_reasons == alone.new_reasons

  unskipped = run(scan.secrets, files).copies[..scan.copies.size]
  expect scan.copies.map(lines_by_file) == unskipped.map(lines_by_file)
}

test "copies in a skipped file count toward the limit, and its other secrets don't" {
  file = File { path: "vendor/a", content: "pw=tulip7\n".repeat(20_001) }
  expect run(Secrets(), [file], ["vendor"]).copies.is_empty()
  expect run(scan_of(["pw=tulip7"]).secrets, [file], ["vendor"]) fails error.Error {
    status: 422,
    ..,
  }
}

// The excerpt of tulip7 in a line of vendor/a.
fn vendor_excerpt(line: Str, known: Secrets, skip: [Text]) -> Text {
  scan = run(known, [File { path: "vendor/a", content: line }], skip)
  scan.copies[0].values()[0][0].excerpt
}

test "a skipped file's excerpt masks the secrets that weren't learned from it" {
  (line, shape) = each(
    (`PW="@#&?@#&?" login tulip7`, `PW="***" … ***`),
    ("qZpLmXvRtKbWnYcHdJkWsQeBnTzXu: tulip7", "***: ***"),
  )
  expect vendor_excerpt(line, scan_of(["PW=tulip7"]).secrets, ["vendor"]) == shape
}

// A changed excerpt would lapse a dismissal.
test "skipping a file that was scanned before leaves its excerpts as they were" (seed: u8) {
  key = random_key(seed)
  for (lead, tail) in key_places + [("x/", ""), ("", "/x")] {
    line = "login tulip7 {lead}{key}{tail}"
    known = scan_of(["PW=tulip7", key, line]).secrets
    expect vendor_excerpt(line, known, ["vendor"]) == vendor_excerpt(line, known, [])
  }
}

// Lines with two passwords, FIRST and LAST. In the later ones, nothing settles where each ends.
const crowded_lines: List<Text> = [
  `curl -d "client_secret=FIRST&password=LAST"`,
  `curl -d "client_secret=&old_password=FIRST&pw=LAST"`,
  "client_secret=FIRST&oauth2_password=LAST",
  "url=jdbc:sqlserver://db:1433;token=[REDACTED]",
  "cd /app;TOKEN=FIRST ./login LAST",
  `CREDENTIALS="token=FIRST;password=LAST"`,
  "password: FIRST, token: LAST",
  "# password: FIRST, changed in May to LAST",
  "# password: was FIRST and is now LAST",
  `pw = isLive ? "FIRST" : "LAST"`,
  "pw=isLive?'FIRST':'LAST'",
  "password: [FIRST, LAST]",
]

test "no hint shows anything of two short passwords, however they're read" (picks: [u8; 2]) {
  first = "tulip7".pad_end(6 + Int(picks[0]) % 12, 'x')
  last = each("4821", "rose", "r0s!").pad_end(4 + Int(picks[1]) % 14, 'y')
  lines = crowded_lines.map(line => line.replace("FIRST", first).replace("LAST", last))
  wrong = lines.filter(line => {
    found = scan_of([line]).secrets
    any i in 0..found.count() { found.hint(i) != found.redact("***") }
  })

  expect wrong == []
}
