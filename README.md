# Inherited Credentials Register

An HTTP service that finds credentials in snapshots of a project's files, groups their copies, and
tracks each one until former contractors can no longer use it. NOTES.md has the finer rules.

## Running it

    stet build
    export REGISTER_KEY=$(openssl rand -hex 32)
    tmp/main

Keep `REGISTER_KEY`, apart from the data. It encrypts the secret values and the reasons for dismissals,
and a project can't be read without it.
If there are saved values and it opens none of them, the server says so and exits with 2.
No row is changed, though the store rewrites its files whenever it's opened.

`HOST`, `PORT` and `DATA` default to 127.0.0.1, 8080 and data/. Snapshots carry live secrets, so put TLS
in front of it before it faces a network.

A client makes a project, adds a freelancer and records a former contractor:

    url=127.0.0.1:8080
    cleo=$(curl -s $url/join --json '{"name":"cleo","password":"a long password"}' | jq -r .token)
    fay=$(curl -s $url/join --json '{"name":"fay","password":"a long password"}' | jq -r .token)
    call() { curl -s -w '\n' --oauth2-bearer "$@"; }
    project=$url/projects/$(call $cleo $url/projects --json '{"name":"Shop"}' | jq -r .id)
    call $cleo $project/team --json '{"name":"fay"}'
    call $cleo $project/grants --json '{"contractor":"Bob","folder":"web","from":"2024-01-01","until":"2024-06-30"}'

The freelancer finds a password, revokes it and removes it. It's then closed, and Bob is still listed:

    call $fay $project/snapshots --json '{"files":[{"path":"web/.env","content":"DB_PASSWORD=tulip7"}]}'
    call $fay $project/credentials
    call $fay -X PUT $project/credentials/1/checklist/revoke --json '{"done":true}'
    call $fay $project/snapshots --json '{"files":[{"path":"web/.env","content":"DB_PASSWORD="}]}'
    call $fay $project/credentials/1

## Backing up

Stop the server, copy its whole data folder, and start it again. Keep the copy on another machine.

    tar -czf register.tgz -C data .

To restore, unpack that into an empty folder, and start the server on it with the same `REGISTER_KEY`.

    mkdir -m 700 restored && tar -xzf register.tgz -C restored
    DATA=restored tmp/main

The key isn't in the backup, so keep a copy of it elsewhere. Paths, names and excerpts are, unencrypted.
A data file that's cut short may start with only its older part, so check the log and your latest snapshot.

## Routes

| Route | What it does |
|-|-|
| `POST /join`, `/login`, `/logout`, `DELETE /me` | Accounts |
| `POST`, `GET /projects` | Makes a project, or lists yours. Pass `next` as `?from=` for more |
| `GET`, `DELETE /projects/:project` | Shows it with its team, or deletes it (client) |
| `POST …/team`, `DELETE …/team/:member` | Adds or removes a freelancer (client). A freelancer may leave |
| `POST`, `GET …/grants`, `DELETE …/grants/:id` | Records (client), lists or withdraws (client) a contractor's access |
| `POST`, `GET …/snapshots` | Takes **all** of the project's `files`, and optionally the day they were `taken_on` and folders to `skip`, or lists the snapshots and the `baseline` |
| `PUT …/baseline` | Names a later `snapshot` as the baseline (client) |
| `GET …/credentials` | Lists them by exposure. It takes `status`, `presence`, `offset` and `limit` |
| `GET …/credentials/:id` | Shows who could have seen one, its checklist, any dismissal, and where it is and was |
| `PUT …/credentials/:id/checklist/:step` | Sets `done` for `issue` (a new value), `deploy` (the new value) or `revoke` (the old one) |
| `PUT`, `DELETE …/credentials/:id/dismissal` | Sets one aside as a false alarm, or removes its dismissal |
| `GET /healthz` | Readiness |

A credential's `status` is `open`, `dismissed` or `closed`, and the list has them in that order. Its
`presence` is `present`, `absent`, `returned`, or `leftover`: still in a file, though it's been replaced,
revoked or removed from another.

A value that's in a file in the baseline snapshot, or in an earlier one, is taken to have always been in
that file. The baseline starts at 1. If the first snapshot lacked a folder, move it forward to one that
has it, or the contractors who had left by then aren't listed. It can't be moved back.

    call $cleo -X PUT $project/baseline --json '{"snapshot":2}'

## False alarms

Anyone on the team may dismiss a credential that isn't closed, or remove its dismissal.

    call $fay $project/snapshots --json '{"files":[{"path":".env.example","content":"API_TOKEN=changeme"}]}'
    call $fay -X PUT $project/credentials/2/dismissal --json '{"kind":"harmless","reason":"A sample","snapshot":3}'

- `kind` is `harmless` if the value was never a secret, or `coincidence` if it was one, and what's left is
  only spelled the same. A coincidence needs `revoke` confirmed, and taking that back removes it.
- `reason` isn't blank, and has up to 200 bytes. It's saved encrypted, and shown masked.
- `snapshot` is the one that you looked at, which has to be the latest.

A 409 has the code `closed`, `not_latest` or `not_revoked`. A new dismissal replaces any earlier one.

A dismissal lapses when a snapshot brings a new copy: some file has more copies with a given excerpt than
it had in the snapshot before. A copy that's removed, or moves to another line of its file, doesn't count.
The credential is then open until someone dismisses it again, or it closes. Its `dismissal` shows
`lapsed_in`, and the snapshot's `credentials` counts it as `lapsed`.

A dismissal changes nothing else. The value is still masked and looked for, and it's `closed` once it's
revoked and absent.

## Skipping folders

A snapshot may name up to 50 folders of other people's code. Their files add no credential to the list.

    call $fay $project/snapshots --json '{"skip":["vendor","web/node_modules"],"files":[
      {"path":"vendor/lib/.env","content":"API_TOKEN=sample9"}]}'

- A folder is written like a grant's: from the top of the project, in its exact case, and with no `/` at
  either end. It covers all that's below it. A badly written one, `.` or more than 50 get 400.
- `skip` is for that snapshot alone, so send it each time.
- A snapshot's `skipped` is how many of its `files` were in those folders. They still count toward its 4 MiB.

Skipped files are still searched for the project's known values, and those copies count like any others.
So skipping a folder never closes a credential, and a false alarm that's already listed has to be dismissed.

If you stop skipping a folder, a value that's then found there counts from the snapshot before. Move the
baseline forward to list the contractors who had left by then.

## Picking out secrets

A value is picked out by its name, by the command or URL around it, or by its randomness.

- Whitespace of any kind at the end of a value without quotes isn't part of it, and nor is any after a
  setting's `:` or `=`. That's Unicode's, such as a no-break space, and the zero-width U+200B and U+FEFF.
  Inside quotes it's kept. In a setting that begins its line, so is a no-break space between two words,
  even if the second was meant as a command.
- `<password><![CDATA[tulip7]]></password>` has the value that's inside the CDATA. Only an element's first
  section is read, up to the end of its line, and only if no other text comes before it.
- A value may be on the line below `password:`, `"password":`, `password =` or `<password>`. The name has to be
  alone on its line, with no comment, attribute or list's dash. The very next line has to be indented
  further, counting a tab as one space, and hold one word or one quoted text. Only a comma, a semicolon,
  a comment or a closing tag may follow that. In source code, only a quoted text counts below `:` or `=`.
- So these aren't found there: several words without quotes, a word that begins like a tag, a comment or a
  list, and one that looks like a setting. That leaves out `rules:` and `min=8`, but also `tu:lip7` and `tulip7=`.
- A random value is taken for a digest if a word such as `sha256`, `md5` or `checksum` is in the 20 bytes
  before it, unless that's part of a name whose last word is `key`. So `HMAC_SHA256_KEY` and `hmacSha256Key`
  name secrets, but `GPG_KEY_SHA256` and `SHA256_KEY_OLD` don't, and nor does `key` in `alg=md5 key=…`.
  Such a name isn't enough by itself: its value still has to look random.

### Where a value ends

A quoted value ends at its quote. For any other, the rule is that **it runs on until something else is seen
to begin,** such as another setting, a comment, a command or a URL's host.

- A password may have spaces in a connection string, after `password: ` or `password = `, and in a
  `.properties`, `.ini` or `.cnf` file.
- Where a command could follow, as after `PW=tulip7`, a space begins one. Outside a shell script, that's
  not so if every word that's left begins with a capital or a digit, as in `PW=Blue Horse 42`.
- In the middle of a command, a comma or an `&` begins something else unless a capital or a digit follows.
- In `Bearer tulip7`, `PASSWORD('tulip7')` and a connection string's `Pwd={tulip7}`, the secret is `tulip7`.

So where the text doesn't settle it, the value runs on:

| Line | Value |
|-|-|
| `DATABASE_URL=postgres://app:[REDACTED]@db/shop` | `[REDACTED]` |
| `# password: tulip7 (changed in May)` | `tulip7 (changed in May)` |
| `pw = isLive ? "moonlight" : "tulip7"` | `isLive ? "moonlight" : "tulip7"` |

The limit is that a guess can be wrong either way. In the last two rows, copies of `tulip7` aren't found or
masked, so the credential can close while a file has one. And a password stops short if its own text looks
like something else, as `PW=blue horse` does in `.env`. It's then one credential with any other that begins
alike. To settle either, send a snapshot that also has the password in quotes, as in `PW="tulip7"`.

A hint is the last 4 bytes of a value of 20 characters or more. A value that ran on could end in a short
password, so there's no hint if it has a quote, another setting, or several words that aren't plain.
Plain words are letters alone, or numbers of up to three digits. Those are taken for one passphrase, so
`password: was moonlight and is now rose` does show `***rose`.

### Private keys

A key is known by its middle line. If that holds parameters that other keys may share, as in a DSA or DH key,
or an EC key with explicit parameters, it's known by a line of its own number.

Two keys may still be taken for one if they're:
- keys with shared parameters, in a form other than PKCS #8, SEC 1 or OpenSSL's own for DSA, such as OpenSSH's or PGP's
- such keys when they're cut short, or have their own characters escaped, as `/` is by `\/`
- OpenSSH or PGP keys whose middle line falls in text that they share, such as a very long comment

## Which copies count

Once a value is recognized, the same bytes count as a copy in any file, whether or not anything there
marks them as a secret. But a value of under 8 bytes doesn't count inside a longer word, that is, with
an ASCII letter or digit just before or after it. These, just before it, aren't part of its word:
- an option, as in `-ptulip7`: a dash and one letter, with no letter, digit or dash just before the dash
- a backslash and one letter, as in `\ntulip7`
- a percent sign and two hex digits in either case, as in `%3Dtulip7`

So these copies still aren't counted. They don't keep a credential open, or add to who could have seen it:
- A value of under 8 bytes with a letter or digit just after it, as in `-ptulip7x`.
- A value of under 8 bytes after any other letter or digit. That leaves out `test` in `latest`, but
  also `-xptulip7`, `--ptulip7`, `\x0atulip7`, `\012tulip7`, `%stulip7` and `%253Dtulip7`.
- A value of any length whose own bytes are escaped, encoded or split up, as in `tulip%37`, base64 or
  `"tul" + "ip7"`.

Files aren't kept, so a snapshot is judged once, when it's submitted. A value isn't looked for in
snapshots from before it was recognized, and a contractor who could have seen it only there isn't listed.

## Other limits

These can close a credential wrongly, as can the limits in the two sections above:
- A password that's escaped where it's found is known only in that form. After `Smith&amp;Sons1`, a plain
  `Smith&Sons1` isn't counted or masked. So it goes for `\/`, `\:`, `\$` and `$$`.
- A key whose line breaks are removed, put back or moved is a new credential, without its former readers.
  The old one can then close. So it goes for a key that's converted to another form.
- A snapshot that's refused reopens nothing. False alarms and withdrawn grants use up a project's limits for
  good, and one harmless file, such as an email with an attachment, can get a 422 that doesn't name it.
- A random word that's mostly a known value is a copy of it, and isn't listed, even if that one is dismissed.

The rest:
- Some everyday passwords aren't picked out, such as PHP's `pg_connect("host=db password=tulip7")` and
  `PASSWORD=N'tulip7'`. A lock file, such as `go.sum`, may add a false alarm for each package.
- A value that has ever returned stays `returned` while it's in a file, so `?presence=leftover` omits it.
  Renaming a file makes its value a `leftover`.
- A mask can give a weak password away. With `postgres`, a file is shown as `***ql.conf`.
- In a file with a byte-order mark, moving a copy off the first line lapses its dismissal.
- Teammates are trusted, so guessing isn't limited. One can confirm a guess at a secret by seeing it
  masked, or try many in one snapshot, and so recover a weak password that's been deleted.
- Anyone may make any number of accounts, add any account to a project, and send costly snapshots as
  often as they like. So the service isn't for the open internet.
- A grant's folder must match exactly, in its case and in how a letter such as `é` is encoded. One that
  covers no file lists nobody, and isn't flagged.
- A line that changes but keeps its excerpt isn't noticed, so it lapses no dismissal. `echo changeme` and
  `login changeme` are both `… ***`.
- A grant that begins in the future counts already.
- Only a project's own recognized values are masked, and a file's name isn't searched for new ones. So a
  reply may show another project's secret, a key that's only in a file's name, or an unrecognized
  password that's written like a setting's name. One that's marked only in a skipped file is unrecognized,
  though an excerpt masks it where it's marked.
- Joining or logging in may repeat the account's own name, unmasked.
- Values and excerpts that are already saved aren't repaired. If an earlier version misread a value,
  the next snapshot adds the right one as a new credential, so read the two together. That includes a key
  that was known by its parameters.
- Data that an earlier version saved under two keys starts with either. A project under the other one
  answers 500, and so does `GET /projects` for its team. Its client can delete it by its id.

## What's proved, and what isn't

The proofs trust sign-in and the store, and they share two gaps:
- They're about the value that was picked out, which may not be the real secret. "Where a value ends" and
  "Private keys" say when it isn't, and what can then go wrong.
- Reading a request and showing the answer are only tested. That includes accepting a good request, and acting
  on the very folders, days, checklist step or snapshot that it names.

Proved for every route, including any that's added later:
- A project's rows are opened and changed only for someone on its team. Only its client changes its
  grants, its baseline or its team, though anyone may leave. That outsiders can't see who is on it is only tested.
- While a project lasts, so do its snapshots, its grants and the record of which files held each
  credential. A snapshot never changes, and a grant can only be withdrawn.
- A baseline only moves forward, and never past the last snapshot.
- A contractor who's listed for a credential stays listed, unless their grant is withdrawn or the project
  is deleted. The proof doesn't cover data that an earlier version saved.
- No change records a new copy of a credential and leaves it dismissed.
- A new dismissal is always recorded for the latest snapshot. Refusing one that names an older snapshot is only tested.

Proved of the code that decides:
- A scan finds each file that has a copy of a known value (see "Which copies count"), and no file that lacks
  the value's bytes. Line numbers, and leaving out a short value inside a word, are only tested.
- A snapshot leaves no credential closed while one of its files has a copy, even in a skipped folder.
  Keeping the known values from one snapshot to the next is only tested.
- A snapshot adds a credential only for a value that's picked out in a file outside the skipped folders.
  That it adds every such value, and the `skipped` count, are only tested.
- A credential is closed exactly when it's confirmed revoked and is on record in no current file. That a
  returning value has to be confirmed again is only tested.
- One that isn't closed is dismissed exactly when it has a dismissal that hasn't lapsed.
- A dismissal lapses in the first snapshot whose scan finds a new copy, and a snapshot changes it in no
  other way. That the scan gives a file the right number of copies, with the right excerpts, is only tested.
- A contractor is listed if their grant isn't withdrawn, and covers a file on a day when a copy may have been
  there. For a copy that was found in the baseline snapshot or before, that includes every earlier day.
  Recording a copy's days, and leaving out someone whose days don't overlap them, are only tested.
- A grant covers just its folder and what's below.
- The ranking loses no credential, puts the open ones first and the closed ones last, and then goes by how
  many different contractors and files each has had. Filters, pages and merging a name's spellings are
  only tested.
- Adding a value that a project already knows leaves its list of values unchanged.
- A hint shows nothing of a value of under 20 characters, and at most the last 4 bytes of a longer one.

Checked by the compiler:
- Only the store's rules, and the check of the key at startup, open a project's rows without a teammate asking.
- The list of a project's values is given out only to be encrypted, and only the vault decrypts it.
- The calls that would put sent or stored text in an error's reply aren't used. The library's own errors,
  and replies that are built by hand, are only tested.

Checked at run time:
- Each name, path, reason and excerpt is searched for all of its project's known secrets before it's written
  as JSON, and is withheld if masking leaves one. That search is proved to miss none.
- The limits on a project's size.

Only tested:
- That no reply shows a secret. One test finds every route by itself, and sends it good and spoiled
  requests that are full of secrets. Another changes a project's secrets, and expects the same replies.
- That nobody outside a team can tell that its project exists.
- That the routes show what the code above decides. They're compared with a plain model of the register.
- That a coincidence needs its revocation, the `lapsed` count, and that a repeated request doesn't show
  a reopened credential as dismissed or closed.
- Encryption on disk, refusing a wrong key, crashes and races.
- That reads still answer on the costliest projects that the limits allow.
- Picking out secrets. That's a heuristic, which misses some and reports some harmless values.
- That different passwords and keys are kept apart, and that a value that ran on shows no short password in its hint.
- That an excerpt leaves out a password that wasn't picked out.
