import ./samples { Ways, drawn_password, found_in }

test "a value may be on the line below its name" {
  expect found_in(each("- name: DB_PASSWORD\n  value: \"tulip7\"", "password: |\n  tulip7"))
    == [("tulip7", :context)]
  expect found_in(each("- name: DB_HOST\n  value: tulip7", "- name: TOKEN\n  value: $TOKEN"))
    .is_empty()
}

// Each ~ is the gap between a name and its value, which may be a line break.
const split_settings: List<Ways> = [
  Ways {
    hosts: ["password:~TEXT", "DB_TOKEN =~TEXT", `"apiKey":~TEXT`, "'smtp.pwd' :~TEXT"],
    texts: [
      "VALUE",
      "VALUE,",
      "VALUE # old",
      "VALUE\u{a0}",
      `"VALUE",`,
      "'VALUE and more' // old",
      `${VALUE}`,
      "null",
    ],
  },
  Ways {
    hosts: ["<password>~TEXT", "<dbToken>~TEXT"],
    texts: [
      "VALUE",
      "VALUE</password>",
      "VALUE <!-- old -->",
      "<![CDATA[VALUE]]></password>",
      `${VALUE}`,
    ],
  },
  Ways { hosts: ["<password><![CDATA[~TEXT"], texts: ["VALUE", "VALUE]]></password>"] },
  Ways {
    hosts: ["TEXT~VALUE"],
    texts: ["user:", "password_file:", "<tokenUrl>", "</password>", "<password/>"],
  },
]

test "a value that's indented below its name is found as it would be beside it" (picks: [u8; 4]) {
  (path, line_end) = (each("app.yml", "app.js"), each("\n", "\r\n", "\u{a0}\n"))
  var wrong = List<Text>()
  for shape in split_settings.flat_map(ways => ways.shapes()) {
    setting = shape.replace("VALUE", drawn_password(picks))
    beside = found_in(setting.replace("~", " "), path)
    for (outer, inner) in [("", " "), ("  ", "    "), ("\t", "\t\t"), ("\u{a0}", "  ")] {
      split = setting.replace("~", "{line_end}{inner}")
      (below, not_indented) = ("{outer}{split}{line_end}", "{inner}{split}")
      if found_in(below, path) != beside { wrong.push(below) }
      if not found_in(not_indented, path).is_empty() { wrong.push(not_indented) }
    }
  }

  expect wrong == []
}

test "a setting, a tag, a comment, a list or a sentence below a name isn't its value" {
  label = each("password:", "<password>")
  below = each(
    "min_length: 8",
    "min_length:8",
    "min_length=8",
    "min_length = 8",
    "rules:",
    "rules: # none yet",
    "$rules:",
    `"rules":`,
    `"min_length": 8`,
    "<rules>",
    "<rules>strict</rules>",
    "<!--tulip7-->",
    "#tulip7",
    "# tulip7",
    ";tulip7",
    "//tulip7",
    "/*tulip7*/",
    "- tulip7",
    `- "tulip7"`,
    "[tulip7]",
    "\{tulip7\}",
    "ask your admin",
    "please\u{a0}ask",
    "please <b>ask</b>",
    `"tulip7" or "daisy8"`,
    `"tulip7`,
    "`cat key`",
    "",
  )
  expect found_in("{label}\n  {below}\n").is_empty()
}

test "a name has to be alone on its line, just above a value that's indented further" {
  content = each(
    "password:\ntulip7",
    "if not password:\n    return",
    "# password:\n  tulip7",
    "password: null\n  tulip7",
    "password:\n\n  tulip7",
  )
  expect found_in(content).is_empty()
}

expect found_in("password:\n  dHVsaXA3IQ==") == [("dHVsaXA3IQ==", :context)]
