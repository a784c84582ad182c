import ./place { Format }

// The value that the line gives to the name "pw" or "--pw".
fn value_in(line: Str, format: Format = :other) -> Text? {
  name = if line.contains("--pw") { "--pw" } else { "pw" }
  start = line.find_bytes(name) else panic("the line has no such name")
  var here = Place { format }
  here.move_to(line, start)
  span = try value_of(line, Span { start, end: start + name.size }, here)
  span.text(line).utf8_lossy()
}

test "the usual ways to write a setting" {
  line = each(
    "pw=tulip7",
    "pw=tulip7\r",
    "export pw='tulip7'",
    "pw=tulip7 psql -h db",
    "  pw: tulip7  # since May",
    "# pw = tulip7",
    "pw := tulip7",
    `{"pw":"tulip7","user":"app"}`,
    "\{pw: tulip7, user: app\}",
    "'pw' => 'tulip7',",
    "$config['pw'] = 'tulip7';",
    "define( 'pw', 'tulip7' );",
    "<pw>tulip7</pw>",
    `<add key="pw" value="tulip7"/>`,
    "Server=db;pw=tulip7;User=app",
    "https://example.com/?pw=tulip7&page=2",
    "login --pw tulip7 --verbose",
    "ENV pw tulip7",
    "machine example.com pw tulip7 login app",
  )
  expect value_in(line) == "tulip7"
}

test "a value keeps its punctuation, spaces and escapes" {
  expect value_in("pw=a;b&c#d)é") == "a;b&c#d)é"
  expect value_in("pw=a,bcd=e|f>g\\nh") == "a,bcd=e|f>g\\nh"
  expect value_in("pw: &tulip7 # old") == "&tulip7"
  expect value_in("pw: correct horse battery") == "correct horse battery"
  expect value_in(`pw = "a\"b c"`) == `a\"b c`
  value = each("?tulip7", ":tulip7", ">tulip7", "=tulip7")
  expect value_in("pw={value}") == value
}

test "a sentence or a prompt has no value" {
  expect value_in(
    each(
      "ask for the pw today",
      "pw\u{a0}must\u{a0}be\u{a0}long",
      "# pw policy",
      `read -p "pw: " answer`,
      "login --pw --verbose",
      "pw",
    )
  ) is none
}

test "in code, only a string is a value" {
  expect value_in("pw = settings.secret", :code) is none
  expect value_in("connect(pw=secret)", :code) is none
  expect value_in(
    each(`pw = "tulip7"`, `pw: str = "tulip7"`, `pw = b"tulip7"`, `open("host=db;pw=tulip7")`),
    :code,
  ) == "tulip7"
}
