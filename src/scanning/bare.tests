// Where a password without quotes ends.
import ./samples { Ways, drawn_password, found_in, misread, picked, text_of }

const line_ends: List<Text> = ["VALUE", "VALUE ", "VALUE\n", "VALUE\r\n", "VALUE\rhost: db"]

// A password with what may follow it directly, in each kind of text.
const followed: List<Ways> = [
  Ways {
    hosts: [
      "mysqldump shop -pTEXT",
      "redis-cli -a TEXT",
      "curl -u app:TEXT",
      "login --password TEXT",
      "login --password=TEXT",
      "docker run -e PW=TEXT",
      "run TOKEN=TEXT",
    ],
    texts: line_ends + [
      "VALUE|gzip",
      "VALUE>out",
      "VALUE>>out",
      "VALUE<in",
      "VALUE;ls",
      "VALUE&",
      "VALUE&&ls",
      "VALUE||ls",
      "VALUE)",
      "VALUE`",
      "VALUE\\\n  shop",
      `VALUE\nls`,
      `VALUE\r\nls`,
      `VALUE\"`,
    ],
  },
  Ways {
    hosts: ["  --password=TEXT"],
    texts: line_ends + ["VALUE|gzip", "VALUE>out", "VALUE\\\n  shop"],
  },
  Ways {
    hosts: ["PW=TEXT", "export PW=TEXT", "ENV PW=TEXT", "Password=TEXT", "Password = TEXT"],
    texts: line_ends + [
      "VALUE;", "VALUE;export PW", "VALUE&&ls", "VALUE;User Id=sa", "VALUE; User = sa",
      "VALUE,USER=app", "VALUE&user=app", "VALUE\\\n  A=b",
    ],
  },
  Ways {
    hosts: [`printf "PW=TEXT`, `"A=b\nPW=TEXT`, `"Server=db;Password=TEXT`],
    texts: line_ends + [`VALUE"`, `VALUE\nUSER=app"`, `VALUE\r\n"`, `VALUE\""`, `VALUE;A=b"`],
  },
  Ways {
    hosts: ["password: TEXT", "password: &db TEXT", "password: !!str TEXT", "password = TEXT"],
    texts: line_ends + ["VALUE # old", "VALUE // old"],
  },
  Ways {
    hosts: ["env: [PW=TEXT", "\{password: TEXT"],
    texts: line_ends + ["VALUE, a", "VALUE]", "VALUE\}"],
  },
]

// A value with anything more or less would be looked for in vain, or confused with another.
test "a password is picked out exactly, however it's written and whatever follows it" (
  picks: [u8; 4],
) {
  expect misread(followed, drawn_password(picks)) == []
}

// Unicode's whitespace apart from line feeds and returns, and its two spaces of no width.
const spaces = " \t\u{b}\u{c}\u{85}\u{a0}\u{1680}\u{2000}\u{2001}\u{2002}\u{2003}\u{2004}\u{2005}"
  + "\u{2006}\u{2007}\u{2008}\u{2009}\u{200a}\u{2028}\u{2029}\u{202f}\u{205f}\u{3000}\u{200b}\u{feff}"

// More ways to write a password without quotes. Each ~ is a place for whitespace.
const spaced = Ways {
  texts: [
    "PW=VALUE~# old",
    "PW=VALUE;~",
    "password~=~VALUE~",
    "password:~VALUE~// old",
    "password: VALUE~,~",
    "password: |~\n  ~VALUE~",
    "- name: PASSWORD\n  value:~VALUE~",
    "<password>~VALUE~</password>",
    "requirepass VALUE~",
    "machine example.com password VALUE~",
    `${PW:-VALUE~}`,
    "mysqldump -pVALUE~shop",
    "redis-cli -a~VALUE~ping",
  ],
}

test "whitespace of any kind around a password without quotes isn't part of it" (
  picks: [u8; 4],
  gap_picks: [u8; 3],
) {
  kinds = spaces.char_list().map(space => "{space}")
  shapes = spaced.shapes()
    + followed.flat_map(ways => ways.shapes()).map(shape => shape.replace("VALUE", "VALUE~"))
  for gap in [picked(kinds, gap_picks[0]), text_of(kinds, gap_picks)] {
    settings = Ways { texts: shapes.map(shape => shape.replace("~", gap)) }
    pgpass = Ways { path: ".pgpass", texts: ["db:5432:shop:app:VALUE{gap}"] }
    expect misread([settings, pgpass], drawn_password(picks)) == []
  }
}

test "a password keeps the whitespace that's inside it or its quotes, and isn't just whitespace" {
  space = each(spaces.char_list())
  expect found_in("PW=tulip7{space}") == [("tulip7", :context)]
  expect found_in("PW='tulip7{space}'") == [("tulip7{space}", :context)]
  expect found_in("password: tulip{space}seven") == [("tulip{space}seven", :context)]
  expect found_in("PW={each("", "null", "$DB_PASS")}{space}{space}").is_empty()
}

test "a variable's value takes in none of the commands around it" (picks: [u8; 4]) {
  var commands = List<Text>()
  for lead in ["", "cd /app;", "cd /app; ", "HOST=db;", "HOST=db; ", "cd /app&&"] {
    for name in ["PGPASSWORD", "PASSWORD", "db_password"] {
      for tail in [
        " pg_dump -h db", ";psql -h db", "; psql", "&&psql", " ./run", " USER=app ./run",
      ] {
        commands.push("{lead}{name}=VALUE{tail}")
      }
    }
  }

  path = each("backup.sh", "Makefile")
  ways = Ways { path, hosts: ["TEXT", "(TEXT)", `sh -c "TEXT"`], texts: commands }
  expect misread([ways], drawn_password(picks)) == []
}

const roomy: List<Ways> = [
  Ways {
    path: "app.properties",
    texts: ["db.password=VALUE", "db.password:VALUE\r", "db.password VALUE", "#PW=VALUE # old"],
    marks: " ,&;)|'",
  },
  Ways { path: "my.cnf.bak", texts: ["password=VALUE"], marks: " ,&;)|'" },
  Ways { path: "app.ini", texts: ["password=VALUE user=app"], marks: " " },
  Ways {
    path: "app.service",
    texts: ["Environment=PW=VALUE", "Environment=A=b PW=VALUE C=d", "# Environment=PW=VALUE"],
    marks: ",&;)|",
  },
  Ways { path: "Dockerfile", texts: ["ENV A=b PW=VALUE C=d"], marks: ",&;)|" },
  Ways {
    path: "Db.cs",
    texts: [
      `"Server=db; Password=VALUE"`,
      `"Password=VALUE; Server=db"`,
      `host + "; Pwd=VALUE;"`,
      `"AccountName=a; AccountKey=VALUE"`,
      `  User Id=sa; Password=VALUE;"`,
    ],
    marks: " ,&)|'`",
  },
  Ways { path: "Db.cs", texts: [`"Uid=bob; Pwd={VALUE};"`], marks: " ;=" },
  Ways {
    path: "web.config",
    texts: [`<add value="Server=db;Password=&quot;VALUE&quot;"/>`],
    marks: " ,&;",
  },
]

// One that's cut short would be taken for any other that begins alike.
test "a password is picked out whole, with any mark that its place allows" (
  first: [u8; 4],
  second: [u8; 4],
) {
  for ways in roomy {
    for mark in ways.marks.chars {
      expect misread([ways], "{drawn_password(first)}{mark}{drawn_password(second)}") == []
    }
  }
}

test "a password goes on past a mark that no setting or command follows" (picks: [u8; 4]) {
  tail = each("Sons1", "2023")
  in_commands = Ways {
    texts: [
      "docker run -e PW=VALUE app",
      "mysql -pVALUE shop",
      "login --password VALUE",
      "curl -u app:VALUE example.com",
      `db: {password: VALUE, user: bob}`,
    ],
  }

  with_spaces = Ways {
    texts: [
      "PW=VALUE",
      "set PW=VALUE # old",
      `- "PW=VALUE"`,
      `Environment="PW=VALUE" "A=b"`,
      `curl -d "password=VALUE&user=app"`,
      "A=b;DB_PW=VALUE;C=d",
      "HOST=db;PASSWORD=VALUE",
      `db: {password: VALUE, user: bob}`,
    ],
  }

  expect misread([in_commands], "{drawn_password(picks)}{each(",", "&")}{tail}") == []
  expect misread([with_spaces], "{drawn_password(picks)} {tail} 42") == []
}

test "a value whose end is unclear runs on, as README.md says" {
  (shape, whole) = each(
    ("# password: VALUE", "tulip7 (changed in May)"),
    ("pw = VALUE", `isLive ? "moonlight" : "tulip7"`),
    ("DATABASE_URL=postgres://app:VALUE@db/shop", "Kx7/mQ2z"),
  )
  path = each(".env", "app.yml", "app.properties")
  expect misread([Ways { path, texts: [shape] }], whole) == []
}
