# Reviews

## 2027-01-08, of 8500725

Tried on the built server: about 70 ways to write a password; the edges of `skip`, and skipping beside
dismissals and the baseline; ten 4 MB snapshots of real library code, and one of 120,000 files, each under
0.4 s; secrets in bad bodies, URLs and headers; a stranger, repeated keys and racing snapshots; a kill
while busy, a wrong key, a linked data folder and a second server on it. Only what's below went wrong.

### Bugs, worst first

Bugs 1 and 2 use these steps, each time in a new project:

1. Record a grant to Bob of `ops`, from 2024-01-01 until 2024-06-30.
2. Send a snapshot of the file below and of `ops/run.sh`, which has `./login app ` and then the password.
3. Confirm `revoke` for credential 1, and send a snapshot of `ops/run.sh` alone.

With `DB_PASSWORD=tulip7` in `web/.env`, the answer is right: `open`, `leftover`, two files, and Bob listed.

**1. A credential is closed while a file still holds its password, and a contractor who could read it isn't listed.**
The password is `tulip7`, and the file is any one of these:

| File | Content |
|-|-|
| `web/context.xml` | `<Resource url="jdbc:mysql://db/shop?user=app&amp;password=tulip7&amp;useSSL=false"/>` |
| `web/login.sh` | `curl -d "password=tulip7&user=app" https://example.com` |
| `web/backup.sh` | `cd /app;PGPASSWORD=tulip7 pg_dump shop` |
| `web/.env` | `CONN=Server=db;User=sa;Password=tulip7 # live` |
| `web/db.js` | ``connect(`Server=db;Password=tulip7`);`` |
| `web/.env` | `MAIL=smtp://app:tulip7@mail.example.com:587?from=shop@example.com` |

- Right: the same answer as above. SPEC.md closes a credential only when it's absent from the latest
  snapshot. README.md warns that a value may be misread, but these are everyday forms with a clear end.
- Seen: one credential, with one file and no contractor. After step 3 it's `closed` and `absent`, and nothing
  is open. Its excerpt has only `***` for the value, so nothing warns her. Nor is the password masked: a
  dismissal's reason of `It is tulip7` comes back whole.
- One password also becomes two credentials. Give Bob `web`, send the `curl` line there, confirm `revoke`, and
  change only `user=app` to `user=shop`. Credential 1 is `closed`, and a new one is open without Bob.
- The other file's copy is also missed after `PGPASSWORD=tulip7;psql -h db`, `Uid=bob;Pwd={tulip7};` in a
  string, `# password: tulip7 (changed in May)` and `helm install --set "db.password=tulip7,db.user=bob"`.

**2. A SQL Server URL with an `@` in it lists a credential that isn't its password, and the hint shows part of a short password.**
The password is `Shop@123`, and `web/app.properties` has
`url=jdbc:sqlserver://db:1433;databaseName=shop;user=sa;password=Shop@123`.

- Right: the same answer as above, with the hint `***`. NOTES.md says that a value of under 20 characters shows nothing.
- Seen: the hint is `***Shop`, which is half of the password. Bob isn't listed, `Shop@123` isn't masked in a
  reason, and after step 3 the only credential is `closed`. Changing just the port also closes it, and adds a new one.
- `url=jdbc:sqlserver://db:1433;password=tulip7;user=app@srv` is wrongly closed too, with the hint `***=app`.

**3. A hint can show a whole password.** Send `curl -d "client_secret=tulip7&password=4821" https://example.com`.

- Right: no reply has `4821`. SPEC.md says that no response shows a whole secret.
- Seen: the list has one credential, with the hint `***4821`.

**4. A dismissal lapses when a copy only moves down a line, in a file with a byte-order mark.** This is minor.
Send `.env` with `"\ufeffAPI_TOKEN=changeme\r\n"`, dismiss it, and send `"\ufeff# Sample\r\nAPI_TOKEN=changeme\r\n"`.

- Right: still `dismissed`. README.md says that a move to another line doesn't count, and NOTES.md that an
  excerpt keeps the setting's name.
- Seen: the excerpt is first `…=***`, and then `API_TOKEN=***`. The snapshot has `lapsed` 1, and the credential is `open`.

### For the owner to decide

Each of these was tried. Most are gaps that README.md or NOTES.md names, and none is counted as a bug.

- **No longer skipping a folder leaves out its former readers.** Bob could read `vendor` in 2024. Snapshot 1 has
  a password there and skips it, and snapshot 2 has the same file and doesn't. Nobody is listed, and
  `absent_before` names snapshot 1, which had the password. Moving the baseline lists Bob, but no reply suggests it.
- **Skipped files are still searched for known values,** though the ticket says that the scan passes over them.
  That keeps a live password open. But a new copy there lapses a dismissal, and it can get a snapshot refused: with
  `DB_PASSWORD=test` and 10,000 of `test` in a skipped file, renaming that file gets 422.
- **A skipped file's own password can be shown whole.** With `tulip7` known, the lines `PASSWORD=moonlight` and
  `moonlight: tulip7` give the excerpt `moonlight: ***`. A key that's only in a file's name is shown too.
  And a skipped `DB_PASSWORD=tulip7@#&` gives `DB_PASSWORD=***@#&`, where NOTES.md says that it's `***`.
- **A repeated request can say `closed` of a value that has returned.** Confirm `revoke` of an absent value with an
  `idempotency-key`, bring the value back, and repeat the request. It gets 200 `closed`, with the header
  `x-already-done`, while the list says `open`. A stale `dismissed` is refused with 409, by NOTES.md.
- **A copy that's encoded, or follows joined options, lets a credential close:** `mysql -Bptulip7`, base64, or
  UTF-16 that's sent byte for byte. `Shop%40123` in a URL closes `Shop@123`, and is a new credential.
- **A dismissal outlasts a change of meaning,** as from `echo tulip7` to `login tulip7`.
- **A mistyped grant isn't flagged.** One of `Web` gets 201, and lists nobody for `web`. One from 2030 counts now.
- **A teammate can recover a deleted password.** One snapshot of 100,000 guesses gave a six-digit one by its line number.
- **A data file that's cut short starts with its older half.** It served 121 of 182 snapshots, and only the log
  said that an incomplete line was removed. That's the store's way of starting, but README.md says nothing of backups.
