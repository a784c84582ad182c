# Inherited Credentials Register

An HTTP service that finds credentials in snapshots of a project's files, groups their copies, and
tracks each one until former contractors can no longer use it. NOTES.md has the finer rules.

## Running it

    stet build
    export REGISTER_KEY=$(openssl rand -hex 32)
    tmp/main

Keep `REGISTER_KEY`, apart from the data. It encrypts the secret values, and a project can't be read
without it. `HOST`, `PORT` and `DATA` default to 127.0.0.1, 8080 and data/. Snapshots carry live
secrets, so put TLS in front of it before it faces a network.

A client makes a project, adds a freelancer and records a former contractor:

    url=127.0.0.1:8080
    cleo=$(curl -s $url/join --json '{"name":"cleo","password":"a long password"}' | jq -r .token)
    fay=$(curl -s $url/join --json '{"name":"fay","password":"a long password"}' | jq -r .token)
    call() { curl -s -w '\n' --oauth2-bearer "$@"; }
    project=$url/projects/$(call $cleo $url/projects --json '{"name":"Shop"}' | jq -r .id)
    call $cleo $project/team --json '{"name":"fay"}'
    call $cleo $project/grants --json '{"contractor":"Bob","folder":"web","from":"2024-01-01","until":"2024-06-30"}'

The freelancer finds a password, revokes it and removes it. It's then closed, and Bob is still listed:

    call $fay $project/snapshots --json '{"files":[{"path":"web/.env","content":"DB_PASSWORD=tulip7"}]}'
    call $fay $project/credentials
    call $fay -X PUT $project/credentials/1/checklist/revoke --json '{"done":true}'
    call $fay $project/snapshots --json '{"files":[{"path":"web/.env","content":"DB_PASSWORD="}]}'
    call $fay $project/credentials/1

## Routes

| Route | What it does |
|-|-|
| `POST /join`, `/login`, `/logout`, `DELETE /me` | Accounts |
| `POST`, `GET /projects` | Makes a project, or lists yours. Pass `next` as `?from=` for more |
| `GET`, `DELETE /projects/:project` | Shows it with its team, or deletes it (client) |
| `POST …/team`, `DELETE …/team/:member` | Adds or removes a freelancer (client). A freelancer may leave |
| `POST`, `GET …/grants`, `DELETE …/grants/:id` | Records (client), lists or withdraws (client) a contractor's access |
| `POST`, `GET …/snapshots` | Takes **all** of the project's `files`, and optionally the day they were `taken_on`, or lists the snapshots |
| `GET …/credentials` | Lists them by exposure. It takes `status`, `presence`, `offset` and `limit` |
| `GET …/credentials/:id` | Shows who could have seen one, its checklist, and where it is and was |
| `PUT …/credentials/:id/checklist/:step` | Sets `done` for `issue` (a new value), `deploy` (the new value) or `revoke` (the old one) |
| `GET /healthz` | Readiness |

A credential's `status` is `open` or `closed`. Its `presence` is `present`, `absent`, `returned`, or
`leftover`: still in a file, though it's been replaced, revoked or removed from another.

## Which copies count

Once a value is recognized, the same bytes count as a copy in any file, whether or not anything there
marks them as a secret. But a value of under 8 bytes doesn't count inside a longer word, that is, with
an ASCII letter or digit just before or after it. These, just before it, aren't part of its word:
- an option, as in `-ptulip7`: a dash and one letter, with no letter, digit or dash just before the dash
- a backslash and one letter, as in `\ntulip7`
- a percent sign and two hex digits in either case, as in `%3Dtulip7`

So these copies still aren't counted. They don't keep a credential open, or add to who could have seen it:
- A value of under 8 bytes with a letter or digit just after it, as in `-ptulip7x`.
- A value of under 8 bytes after any other letter or digit. That leaves out `test` in `latest`, but
  also `-xptulip7`, `--ptulip7`, `\x0atulip7`, `\012tulip7`, `%stulip7` and `%253Dtulip7`.
- A value of any length whose own bytes are escaped, encoded or split up, as in `tulip%37`, base64 or
  `"tul" + "ip7"`.

Files aren't kept, so a snapshot is judged once, when it's submitted. A value isn't looked for in
snapshots from before it was recognized, and a contractor who could have seen it only there isn't listed.

## What's proved, and what isn't

Proved:
- Given the copies that a scan found, a credential is closed exactly when it's confirmed revoked and
  the latest snapshot has none. Finding the copies is only tested, against a plain model.
- Applying a snapshot to a credential never clears a contractor who was recorded before it and could
  have seen the credential. Who could have seen it in the first place is only tested.
- Adding a value that a project already has doesn't make a second entry.
- A request opens a project's rows only for someone on its team. That trusts sign-in and the store.

Checked at run time:
- Each name, path and excerpt is searched for all of its project's known secrets before it's sent,
  and is withheld if masking leaves one. That search is proved to miss none. That every route uses
  it, and that errors repeat no secret, is only tested.
- Every change is checked for who may make it, and for losing a credential's history.

Only tested: picking out secrets, ranking, encryption on disk, crashes and races. Picking out secrets
is a heuristic, which misses some and reports some harmless values.
