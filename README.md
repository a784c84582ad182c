# Inherited Credentials Register

When a freelancer takes over an old project, its files often hold passwords that former contractors could
read. This HTTP service finds them, says who could have seen each one, and tracks it until it's closed.

The freelancer sends snapshots of the project's files, and the client records which contractors could read
which folders, and when. A credential is closed only when it's confirmed revoked and is absent from the latest
snapshot. Replies mask the secrets that have been found, and deleting one from a file clears nobody.

Finding secrets takes some guessing, so read "When a credential can close wrongly" before you rely on a `closed`.

## Running it

Build the server, make a key for it, and start it:

    stet build
    export REGISTER_KEY=$(openssl rand -hex 32)
    tmp/main 2> server.log &

Keep `REGISTER_KEY`, apart from the data. It encrypts the secret values and the reasons for dismissals, and
a project can't be read without it. If there are saved values and it opens none of them, the server says so
and exits with 2. No row is changed then, though the store rewrites its files whenever it's opened.

`HOST`, `PORT` and `DATA` default to 127.0.0.1, 8080 and data/. Snapshots carry live secrets, so put TLS
in front of the server before it faces a network. It isn't meant for the open internet.

## Tracking a password

This example needs `curl` and `jq`. Once the server has printed `ready 8080`, Cleo makes a project and adds
Fay as its freelancer. She records that Bob could read the folder `ops` in 2024.

    url=127.0.0.1:8080
    cleo=$(curl -s $url/join --json '{"name":"cleo","password":"a long password"}' | jq -r .token)
    fay=$(curl -s $url/join --json '{"name":"fay","password":"a long password"}' | jq -r .token)
    call() { curl -s -w '\n' --oauth2-bearer "$@"; }
    project=$url/projects/$(call $cleo $url/projects --json '{"name":"Shop"}' | jq -r .id)
    call $cleo $project/team --json '{"name":"fay"}'
    call $cleo $project/grants --json '{"contractor":"Bob","folder":"ops","from":"2024-01-01","until":"2024-06-30"}'

Fay sends all of the project's files. The service finds a password in one, and its copy in Bob's folder.
The lines that begin with `#` show the answers.

    call $fay $project/snapshots --json '{"files":[
      {"path":"web/.env","content":"DB_PASSWORD=tulip7"}, {"path":"ops/run.sh","content":"./login tulip7"}]}'
    call $fay $project/credentials | jq -c '.credentials[] | {id, status, excerpt, file_count, contractor_count}'
    # {"id":1,"status":"open","excerpt":"DB_PASSWORD=***","file_count":2,"contractor_count":1}

She revokes the password and takes it out of `web/.env`. It stays open, because the script still has it.

    call $fay -X PUT $project/credentials/1/checklist/revoke --json '{"done":true}'
    call $fay $project/snapshots --json '{"files":[
      {"path":"web/.env","content":"DB_PASSWORD="}, {"path":"ops/run.sh","content":"./login tulip7"}]}'
    call $fay $project/credentials/1 | jq -c '{status, presence, files: .checklist.remove_from}'
    # {"status":"open","presence":"leftover","files":[{"path":"web/.env","done":true},{"path":"ops/run.sh","done":false}]}

Once it's out of the script too, it's closed. Bob is still on record as someone who could have seen it.

    call $fay $project/snapshots --json '{"files":[
      {"path":"web/.env","content":"DB_PASSWORD="}, {"path":"ops/run.sh","content":"./login"}]}'
    call $fay $project/credentials/1 | jq -c '{status, presence, exposed_to: [.exposed_to[].contractor]}'
    # {"status":"closed","presence":"absent","exposed_to":["Bob"]}

A credential's `status` is `open`, `dismissed` or `closed`. The list has them in that order, and then goes by
how many contractors and files each has had. Its `presence` is `present`, `absent`, `returned` or `leftover`.
A leftover is still in a file, though it's been replaced, revoked or removed from another.

## When a credential can close wrongly

The service picks out a value by its name, by the command or URL around it, or by its randomness. From then
on, it looks for those same bytes in every file. These are the known ways in which that can close a credential
too soon, or leave it closed.

**The value may be misread.** A value without quotes runs on until something else is seen to begin, such as
another setting, a comment, a command or a URL's host. That guess can be wrong either way.
- It can run on too far. In `# password: tulip7 (changed in May)` and `pw = isLive ? "moonlight" : "tulip7"`,
  the value is the rest of the line. Copies of `tulip7` then aren't found or masked.
- It can stop short, if its own text looks like something else, as `PW=blue horse` does in `.env`. It's then
  one credential with any other password that begins alike, and revoking one can close both.
- To settle either, send a snapshot that also has the password in quotes, as in `PW="blue horse"`.
- A password that's escaped where it's found is known only in that form. After `Smith&amp;Sons1`, a plain
  `Smith&Sons1` isn't counted or masked. So it goes for `\/`, `\:`, `\$` and `$$`.
- Values and excerpts that are already saved aren't repaired. If an earlier version misread a value, or knew a
  key by its parameters, the next snapshot adds the right one as a new credential. Read the two together.

**A copy may not be counted.** Such a copy doesn't keep a credential open, or add to who could have seen it.
- A value isn't counted where its own bytes are escaped, encoded or split up, as in `tulip%37`, base64, UTF-16
  or `"tul" + "ip7"`. If `Shop@123` becomes `Shop%40123` in a URL, that's a new credential.
- A value of under 8 bytes isn't counted if a letter or digit comes just after it, as in `-ptulip7x`.
- Nor is it if one comes just before it, with the exceptions in "Which copies count". That leaves out `test` in
  `latest`, but also `-xptulip7`, `--ptulip7`, `\x0atulip7`, `\012tulip7`, `%stulip7` and `%253Dtulip7`.
- A key whose line breaks are removed, put back or moved is a new credential, without its former readers.
  The old one can then close. So it goes for a key that's converted to another form.

**Two secrets may be taken for one.**
- A random word that's mostly a known value is a copy of it, and isn't listed, even if that one is dismissed.
- A private key is known by one of its lines. Keys with shared parameters may have the same one if they're in a
  form other than PKCS #8, SEC 1 or OpenSSL's own for DSA, such as OpenSSH's or PGP's. They may also if they're
  cut short, or have their own characters escaped, as `/` is by `\/`.
- OpenSSH or PGP keys are taken for one if their middle line falls in shared text, such as a very long comment.

**A snapshot that's refused reopens nothing.** One that would go over the project's limits gets 422.
- False alarms use up those limits for good, as withdrawn grants do the limit on grants.
- One harmless file can be enough, and the 422 doesn't name it. It may be an email with an attachment, a
  notebook with images, or a dump that's full of zeros when a password is `00000000`.
- Copies in a skipped folder count too, so renaming a file there that has 10,000 of them is refused.

## What's proved, and what isn't

The proofs trust sign-in and the store, and they share two gaps:
- They're about the value that was picked out, which may not be the real secret. The section above says when
  it isn't, and what can then go wrong.
- Reading a request and showing the answer are only tested. That includes accepting a good request, and acting
  on the very folders, days, checklist step or snapshot that it names.

These are proved for every route, including any that's added later:
- A project's rows are opened and changed only for someone on its team. Only its client changes its
  grants, its baseline or its team, though anyone may leave. That outsiders can't see who is on it is only tested.
- While a project lasts, so do its snapshots, its grants and the record of which files held each
  credential. A snapshot never changes, and a grant can only be withdrawn.
- A baseline only moves forward, and never past the last snapshot.
- A contractor who's listed for a credential stays listed, unless their grant is withdrawn or the project
  is deleted. The proof doesn't cover data that an earlier version saved.
- No change records a new copy of a credential and leaves it dismissed.
- A new dismissal is always recorded for the latest snapshot. Refusing one that names an older snapshot is only tested.

These are proved of the code that decides:
- A scan finds each file that has a copy of a known value (see "Which copies count"), and no file that lacks
  the value's bytes. Line numbers, and leaving out a short value inside a word, are only tested.
- A snapshot leaves no credential closed while one of its files has a copy, even in a skipped folder.
  Keeping the known values from one snapshot to the next is only tested.
- A snapshot adds a credential only for a value that's picked out in a file outside the skipped folders.
  That it adds every such value, and the `skipped` count, are only tested.
- A credential is closed exactly when it's confirmed revoked and is on record in no current file. That a
  returning value has to be confirmed again is only tested.
- One that isn't closed is dismissed exactly when it has a dismissal that hasn't lapsed.
- A dismissal lapses in the first snapshot whose scan finds a new copy, and a snapshot changes it in no
  other way. That the scan gives a file the right number of copies, with the right excerpts, is only tested.
- A contractor is listed if their grant isn't withdrawn, and covers a file on a day when a copy may have been
  there. For a copy that was found in the baseline snapshot or before, that includes every earlier day.
  Recording a copy's days, and leaving out someone whose days don't overlap them, are only tested.
- A grant covers just its folder and what's below.
- The ranking loses no credential, puts the open ones first and the closed ones last, and then goes by how
  many different contractors and files each has had. Filters, pages and merging a name's spellings are
  only tested.
- Adding a value that a project already knows leaves its list of values unchanged.
- A hint shows nothing of a value of under 20 characters, and at most the last 4 bytes of a longer one.

The compiler checks these:
- Only the store's rules, and the check of the key at startup, open a project's rows without a teammate asking.
- The list of a project's values is given out only to be encrypted, and only the vault decrypts it.
- The calls that would put sent or stored text in an error's reply aren't used. The library's own errors,
  and replies that are built by hand, are only tested.

These are checked at run time:
- Each name, path, reason and excerpt is searched for all of its project's known secrets before it's written
  as JSON, and is withheld if masking leaves one. That search is proved to miss none.
- A project stays within the limits on its size.

These are only tested:
- No reply shows a secret. One test finds every route by itself, and sends it good and spoiled
  requests that are full of secrets. Another changes a project's secrets, and expects the same replies.
- Nobody outside a team can tell that its project exists.
- The routes show what the code above decides. They're compared with a plain model of the register.
- A coincidence needs its revocation, and the `lapsed` count is right.
- A repeated request doesn't show a reopened credential as dismissed or closed.
- Values are encrypted on disk, a wrong key is refused, and the record survives crashes and races.
- Reads still answer on the costliest projects that the limits allow.
- Secrets are picked out. That's a heuristic, which misses some and reports some harmless values.
- Different passwords and keys are kept apart.
- A value that ran on shows no short password in its hint, unless it's all plain words (see "Other limits").
- An excerpt leaves out a password that wasn't picked out.

## Routes

NOTES.md has the finer rules, such as the limits on a project's size and where a value ends.

| Route | What it does |
|-|-|
| `POST /join`, `/login`, `/logout`, `DELETE /me` | Accounts |
| `POST`, `GET /projects` | Makes a project, or lists yours. Pass `next` as `?from=` for more |
| `GET`, `DELETE /projects/:project` | Shows it with its team, or deletes it (client) |
| `POST …/team`, `DELETE …/team/:member` | Adds or removes a freelancer (client). A freelancer may leave |
| `POST`, `GET …/grants`, `DELETE …/grants/:id` | Records (client), lists or withdraws (client) a contractor's access |
| `POST`, `GET …/snapshots` | Takes **all** of the project's `files`, and optionally the day they were `taken_on` and folders to `skip`, or lists the snapshots and the `baseline` |
| `PUT …/baseline` | Names a later `snapshot` as the baseline (client) |
| `GET …/credentials` | Lists them by exposure. It takes `status`, `presence`, `offset` and `limit` |
| `GET …/credentials/:id` | Shows who could have seen one, its checklist, any dismissal, and where it is and was |
| `PUT …/credentials/:id/checklist/:step` | Sets `done` for `issue` (a new value), `deploy` (the new value) or `revoke` (the old one) |
| `PUT`, `DELETE …/credentials/:id/dismissal` | Sets one aside as a false alarm, or removes its dismissal |
| `GET /healthz` | Readiness |

## Moving the baseline

A value that's in a file in the baseline snapshot, or in an earlier one, is taken to have always been in
that file. The baseline starts at 1. If the first snapshot lacked a folder, move it forward to one that
has it, or the contractors who had left by then aren't listed. It can't be moved back.

    call $cleo -X PUT $project/baseline --json '{"snapshot":2}'

## False alarms

Anyone on the team may dismiss a credential that isn't closed, or remove its dismissal. Here, Fay's
fourth snapshot adds a sample, and she sets it aside.

    call $fay $project/snapshots --json '{"files":[{"path":".env.example","content":"API_TOKEN=changeme"}]}'
    call $fay -X PUT $project/credentials/2/dismissal --json '{"kind":"harmless","reason":"A sample","snapshot":4}'
    # {"status":"dismissed","presence":"present"}

- `kind` is `harmless` if the value was never a secret, or `coincidence` if it was one, and what's left is
  only spelled the same. A coincidence needs `revoke` confirmed, and taking that back removes it.
- `reason` isn't blank, and has up to 200 bytes. It's saved encrypted, and shown masked.
- `snapshot` is the one that you looked at, which has to be the latest.

A 409 has the code `closed`, `not_latest` or `not_revoked`. A new dismissal replaces any earlier one.

A dismissal lapses when a snapshot brings a new copy: some file has more copies with a given excerpt than
it had in the snapshot before. A copy that's removed, or moves to another line of its file, doesn't count.
The credential is then open until someone dismisses it again, or it closes. Its `dismissal` shows
`lapsed_in`, and the snapshot's `credentials` counts it as `lapsed`.

A dismissal changes nothing else. The value is still masked and looked for, and it's `closed` once it's
revoked and absent.

## Skipping folders

A snapshot may name up to 50 folders of other people's code. Their files add no credential to the list.

    call $fay $project/snapshots --json '{"skip":["vendor","web/node_modules"],"files":[
      {"path":"vendor/lib/.env","content":"API_TOKEN=sample9"}]}'

- A folder is written like a grant's: from the top of the project, in its exact case, and with no `/` at
  either end. It covers all that's below it. A badly written one, `.` or more than 50 get 400.
- `skip` is for that snapshot alone, so send it each time.
- A snapshot's `skipped` is how many of its `files` were in those folders. They still count toward its 4 MiB.

Skipped files are still searched for the project's known values, and those copies count like any others.
So skipping a folder never closes a credential, and a new copy there lapses a dismissal. A false alarm that's
already listed has to be dismissed.

If you stop skipping a folder, a value that's then found there counts from the snapshot before. Move the
baseline forward to list the contractors who had left by then.

## Which copies count

Once a value is recognized, the same bytes count as a copy in any file, whether or not anything there
marks them as a secret. But a value of under 8 bytes doesn't count inside a longer word, that is, with
an ASCII letter or digit just before or after it. These, just before it, aren't part of its word:
- an option, as in `-ptulip7`: a dash and one letter, with no letter, digit or dash just before the dash
- a backslash and one letter, as in `\ntulip7`
- a percent sign and two hex digits in either case, as in `%3Dtulip7`

## Backing up

Stop the server, copy its whole data folder, and start it again. Keep the copy on another machine.

    tar -czf register.tgz -C data .

To restore, unpack that into an empty folder, and start the server on it with the same `REGISTER_KEY`.

    mkdir -m 700 restored && tar -xzf register.tgz -C restored
    DATA=restored tmp/main

The key isn't in the backup, so keep a copy of it elsewhere. Paths, names and excerpts are in it, unencrypted.
A data file that's cut short may start with only its older part, so check the log and your latest snapshot.

## Other limits

Some secrets aren't listed, and some harmless values are:
- Some everyday passwords aren't picked out, such as PHP's `pg_connect("host=db password=tulip7")`, SQL's
  `PASSWORD=N'tulip7'`, and `db.password=my dog Rex 42` in `.env`.
- Nor is a key whose name makes it look like a digest, or a password in some forms of CDATA or on the line below
  its name. "Picking out secrets" in NOTES.md says which.
- A lock file, such as `go.sum` or `composer.lock`, may add a false alarm for each package.

The list of who could have seen a credential can be wrong:
- Files aren't kept, so a snapshot is judged once, when it's submitted. A value isn't looked for in
  snapshots from before it was recognized, and a contractor who could have seen it only there isn't listed.
- Nothing tells you when the baseline has to be moved, as it does after you stop skipping a folder.
- A grant's folder must match exactly, in its case and in how a letter such as `é` is encoded. One that
  covers no file lists nobody, and isn't flagged.
- A grant that begins in the future counts already.

A status or a presence can mislead:
- A value that has ever returned stays `returned` while it's in a file, so `?presence=leftover` omits it.
  Renaming a file makes its value a `leftover`.
- A line that changes but keeps its excerpt isn't noticed, so it lapses no dismissal. `echo changeme` and
  `login changeme` are both `… ***`.
- In a file with a byte-order mark, moving a copy off the first line lapses its dismissal.

A reply can give a secret away:
- A hint is the last 4 bytes of a value of 20 characters or more. Plain words are taken for one passphrase and
  keep their hint, so the hint of a sentence can show a short password at its end. The hint of
  `password: was moonlight and is now rose` is `***rose`.
- A mask can give a weak password away. With `postgres`, a file is shown as `***ql.conf`.
- Only a project's own recognized values are masked, and a file's name isn't searched for new ones. So a
  reply may show another project's secret, a key that's only in a file's name, or an unrecognized
  password that's written like a setting's name.
- A password that's marked only in a skipped file is unrecognized, though an excerpt masks it where it's marked.
  If it's mostly a known value, the punctuation that's left shows, as in `DB_PASSWORD=***@#&`.
- Joining or logging in may repeat the account's own name, unmasked.
- Teammates are trusted, so guessing isn't limited. One can confirm a guess at a secret by seeing it
  masked, or try many in one snapshot, and so recover a weak password that's been deleted.

Whoever runs the server should know these:
- Anyone may make any number of accounts, add any account to a project, and send costly snapshots as
  often as they like.
- Data that an earlier version saved under two keys starts with either. A project under the other one
  answers 500, and so does `GET /projects` for its team. Its client can delete it by its id.
