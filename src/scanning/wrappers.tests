import ./samples { Ways, drawn_password, misread }

const wrapped: List<Ways> = [
  Ways {
    hosts: [
      "AUTH_TOKEN=TEXT",
      `AUTH_TOKEN="TEXT"`,
      "token: TEXT # old",
      `{"token":"TEXT"}`,
      "<token>TEXT</token>",
      `- "TOKEN=TEXT"`,
      "run TOKEN=TEXT now",
      "token:\n  'TEXT'",
    ],
    texts: ["Bearer VALUE", "bearer VALUE", "Basic VALUE", "Token VALUE"],
  },
  Ways {
    hosts: [
      "UPDATE user SET password=TEXT;",
      "SET PASSWORD = TEXT;",
      "  password = TEXT,",
      `run("UPDATE user SET pw=TEXT WHERE id=1")`,
    ],
    texts: ["PASSWORD('VALUE')", "password ( 'VALUE' )", "UNHEX(SHA2('VALUE', 256))"],
  },
  Ways { texts: ["SET PASSWORD FOR 'app'@'%' = PASSWORD('VALUE');"] },
]

test "a scheme or a function that a secret is written with isn't part of it" (picks: [u8; 4]) {
  expect misread(wrapped, drawn_password(picks)) == []
}
