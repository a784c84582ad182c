import ./place { Format }
import ./samples { Ways, drawn_password, found_in }

// The value that the line gives to the name "pw" or "--pw".
fn value_in(line: Str, format: Format = :other) -> Text? {
  name = if line.contains("--pw") { "--pw" } else { "pw" }
  start = line.find_bytes(name) else panic("the line has no such name")
  var here = Place { format }
  here.move_to(line, start)
  span = try value_of(line, Span { start, end: start + name.size }, here)
  span.text(line).utf8_lossy()
}

test "the usual ways to write a setting" {
  line = each(
    "pw=tulip7",
    "pw=tulip7\r",
    "export pw='tulip7'",
    "pw=tulip7 psql -h db",
    "  pw: tulip7  # since May",
    "# pw = tulip7",
    "pw := tulip7",
    `{"pw":"tulip7","user":"app"}`,
    "\{pw: tulip7, user: app\}",
    "'pw' => 'tulip7',",
    "$config['pw'] = 'tulip7';",
    "define( 'pw', 'tulip7' );",
    "<pw>tulip7</pw>",
    `<add key="pw" value="tulip7"/>`,
    "Server=db;pw=tulip7;User=app",
    "https://example.com/?pw=tulip7&page=2",
    "login --pw tulip7 --verbose",
    "ENV pw tulip7",
    "machine example.com pw tulip7 login app",
  )
  expect value_in(line) == "tulip7"
}

test "a value keeps its punctuation, spaces and escapes" {
  expect value_in("pw=a;b&c#d)é") == "a;b&c#d)é"
  expect value_in("pw=a,bcd=e|f>g\\nh") == "a,bcd=e|f>g\\nh"
  expect value_in("pw: &tulip7 # old") == "&tulip7"
  expect value_in("pw: correct horse battery") == "correct horse battery"
  expect value_in(`pw = "a\"b c"`) == `a\"b c`
  value = each("?tulip7", ":tulip7", ">tulip7", "=tulip7")
  expect value_in("pw={value}") == value
}

test "a sentence or a prompt has no value" {
  expect value_in(
    each(
      "ask for the pw today",
      "pw\u{a0}must\u{a0}be\u{a0}long",
      "# pw policy",
      `read -p "pw: " answer`,
      "login --pw --verbose",
      "pw",
    )
  ) is none
}

test "in code, only a string is a value" {
  expect value_in("pw = settings.secret", :code) is none
  expect value_in("connect(pw=secret)", :code) is none
  expect value_in(
    each(`pw = "tulip7"`, `pw: str = "tulip7"`, `pw = b"tulip7"`, `open("host=db;pw=tulip7")`),
    :code,
  ) == "tulip7"
}

// XML's elements and what they may hold, whether or not that's a secret.
const elements = Ways {
  hosts: [
    "<password>TEXT</password>",
    "  <dbPassword> TEXT </dbPassword>",
    `<entry key="token">TEXT</entry>`,
    "<user>TEXT</user><password>TEXT</password><token>daisy8</token>",
    "<connection>TEXT</connection>",
  ],
  texts: [
    "VALUE",
    " VALUE\u{a0}",
    "VALUE VALUE",
    "",
    "null",
    `${VALUE}`,
    "Server=db;Password=VALUE",
    "login --password VALUE",
    "redis://app:VALUE@cache",
    "q7Zp2LmX9vRt4KbW8nYc",
  ],
}

test "an element gives the same secrets with CDATA as without" (picks: [u8; 4]) {
  var wrong = List<Text>()
  for element in elements.hosts {
    for text in elements.texts.map(it => it.replace("VALUE", drawn_password(picks))) {
      wrapped = element.replace("TEXT", "<![CDATA[{text}]]>")
      if found_in(wrapped) != found_in(element.replace("TEXT", text)) { wrong.push(wrapped) }
    }
  }

  expect wrong == []
}

test "a password in CDATA may have any of XML's marks" {
  password = each("tu<lip7", "<tulip7", "tu&lip>7", "tulip7]", "tu]]lip7", "tulip7</b>")
  expect found_in("<password><![CDATA[{password}]]></password>") == [(password, :context)]
}

expect found_in("<password><![CDATA[]]></password>").is_empty()
expect found_in("<env><![CDATA[\nPW=tulip7]]></env>") == [("tulip7", :context)]
