# Notes

## Rules that must always hold
1. No response shows a whole secret, even in the text around it, and even one that's dismissed.
2. A hint shows nothing of a password of under 20 characters. Plain words are one passphrase and keep their
   hint, so the hint of a sentence can show a short password at its end.
3. A credential is closed only when it's confirmed revoked and absent from the latest snapshot. Dismissing
   never closes one.
4. Revoking or dismissing one secret never closes or hides a different one.
5. A credential is never shown as dismissed once a snapshot has brought a new copy since it was last dismissed.
6. Deleting a secret from a file, moving the baseline or dismissing it never clears anyone who could have seen it.
7. A value is one credential, however many copies it has. No leftover or returning copy is missed, and each
   copy counts toward who could have seen it, whether or not anything there marks it as a secret.
8. A file in a skipped folder never adds a credential to the list.
9. Only a project's team can see or change it. Only its client says who had access, or moves its baseline.
10. If any project has saved values and `REGISTER_KEY` opens none of them, the server doesn't start.

## Other rules
These are the ones that neither SPEC.md nor README.md gives.

### Snapshots
- Snapshots come oldest first, and none is dated after today. A file that's left out counts as deleted.
- Paths are relative, use `/` and are case-sensitive.
- A `skip` of `null` is the same as none. `skipped` counts a file once, and `files` and the check of paths
  still cover it.
- A skipped file is also searched for the values that other files add in the same snapshot, and its copies
  count toward the limit on copies.
- A project has at most 5,000 values, of 1 MiB in all, and 20,000 copies past and present. A snapshot that
  would go over gets 422, and nothing is saved.
- Of two snapshots that overlap, one may get 409 and has to be sent again.

### Who could have seen a value
- A grant covers all below its folder, or every folder if that's `.`.
- Days are in UTC, and a grant includes both of its own. With no `until`, the access hasn't ended.
- A value counts as in a file from the day of the last snapshot without it to the day of the next.
- A backdated snapshot clears nobody who was already recorded. To go by the dates alone, submit old
  snapshots before the grants.
- The baseline changes who could have seen a value and the ranking, but not the day it left, or anything
  else that's shown.
- Setting the baseline to the same number gets 200, to a lower one 409, and to one that's no snapshot's 400.
  That includes 1, until the project has a snapshot.
- Contractors' names that differ only in case or spacing are one contractor. Any run of whitespace is
  one space, so `Bob  Ng` is `Bob Ng`, but `BobNg` isn't.
- A withdrawn grant stops counting, but stays in the list of grants. It can't be edited or restored.

### Checklists and dismissals
- Anyone on the team may confirm a step or take that back. It keeps the name of whoever was first.
- A returning value's checklist starts again. Its lapsed coincidence stays on record, though it's no longer
  revoked. Setting `revoke` to not done takes nothing back then, so it removes nothing.
- An excerpt can change though its file doesn't, when a word near the copy is newly recognized as a secret.
  That lapses a dismissal too.

### Picking out secrets
- A secret has at least 4 bytes, or 20 if only its randomness marks it. UUIDs and certificates aren't taken
  for random secrets.
- A random value leaves out an option, an escape or a path before it.
- `<password><![CDATA[tulip7]]></password>` has the value that's inside the CDATA. Only an element's first
  section is read, up to the end of its line, and only if no other text comes before it.
- A value may be on the line below `password:`, `"password":`, `password =` or `<password>`. The name has to be
  alone on its line, with no comment, attribute or list's dash. The very next line has to be indented
  further, counting a tab as one space, and hold one word or one quoted text. Only a comma, a semicolon,
  a comment or a closing tag may follow that. In source code, only a quoted text counts below `:` or `=`.
- So these aren't found there: several words without quotes, a word that begins like a tag, a comment or a
  list, and one that looks like a setting. That leaves out `rules:` and `min=8`, but also `tu:lip7` and `tulip7=`.
- A random value is taken for a digest if a word such as `sha256`, `md5` or `checksum` is in the 20 bytes
  before it, unless that's part of a name whose last word is `key`. So `HMAC_SHA256_KEY` and `hmacSha256Key`
  name secrets, but `GPG_KEY_SHA256` and `SHA256_KEY_OLD` don't, and nor does `key` in `alg=md5 key=…`.
  Such a name isn't enough by itself: its value still has to look random.
- A private key is known by its middle line. If that holds parameters that other keys may share, as in a DSA or
  DH key, or an EC key with explicit parameters, it's known by a line of its own number.

### Where a value ends
- A quoted value ends at its quote.
- Whitespace of any kind at the end of a value without quotes isn't part of it, and nor is any after a
  setting's `:` or `=`. That's Unicode's, such as a no-break space, and the zero-width U+200B and U+FEFF.
  Inside quotes it's kept. In a setting that begins its line, so is a no-break space between two words,
  even if the second was meant as a command.
- A password may have spaces in a connection string, after `password: ` or `password = `, and in a
  `.properties`, `.ini` or `.cnf` file.
- Where a command could follow, as after `PW=tulip7`, a space begins one. Outside a shell script, that's
  not so if every word that's left begins with a capital or a digit, as in `PW=Blue Horse 42`.
- In the middle of a command, a comma or an `&` begins something else unless a capital or a digit follows.
- In `Bearer tulip7`, `PASSWORD('tulip7')` and a connection string's `Pwd={tulip7}`, the secret is `tulip7`.
  `Basic` and `Token` are left out as `Bearer` is, unless the name says that it's a password. So are SQL's
  `MD5(…)` and its like.
- A URL's password may have a slash, so in `postgres://app:[REDACTED]@db/shop` it's `[REDACTED]`.
- A space after a connection string's `;` makes no difference.
- In a connection string that's a template, such as C#'s `$"…"`, `Password={…}` holds no value.

### What's shown
- An excerpt keeps punctuation, the name of a setting that begins the line, and the secret's own name.
  Secrets are `***`, and other words `…`.
- A value has no hint if it has a quote, another setting, or several words that aren't plain, since it may have
  run on. Plain words are letters alone, or numbers of up to three digits.
- Masking covers text from people and files. The API's own words, ids, numbers and dates aren't masked.

### Requests and accounts
- A request that repeats an `idempotency-key` gets 409 `already_done` if its first reply said `dismissed` or
  `closed`, if it's a snapshot, or if its sender has left a team since.
- A URL with a doubled slash gets 404.
- A client has at most 10 projects, each with 50 people, 1,000 grants and 5,000 snapshots.
- Deleting a project, or its client's account, deletes its whole record.
