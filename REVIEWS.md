# Reviews

## 2027-01-08, of 8500725

Tried on the built server: about 70 ways to write a password; the edges of `skip`, and skipping beside
dismissals and the baseline; ten 4 MB snapshots of real library code, and one of 120,000 files, each under
0.4 s; secrets in bad bodies, URLs and headers; a stranger, repeated keys and racing snapshots; a kill
while busy, a wrong key, a linked data folder and a second server on it. Only what's below went wrong.

### Bugs, worst first

Bugs 1 and 2 use these steps, each time in a new project:

1. Record a grant to Bob of `ops`, from 2024-01-01 until 2024-06-30.
2. Send a snapshot of the file below and of `ops/run.sh`, which has `./login app ` and then the password.
3. Confirm `revoke` for credential 1, and send a snapshot of `ops/run.sh` alone.

With `DB_PASSWORD=tulip7` in `web/.env`, the answer is right: `open`, `leftover`, two files, and Bob listed.

**1. A credential is closed while a file still holds its password, and a contractor who could read it isn't listed.**
The password is `tulip7`, and the file is any one of these:

| File | Content |
|-|-|
| `web/context.xml` | `<Resource url="jdbc:mysql://db/shop?user=app&amp;password=tulip7&amp;useSSL=false"/>` |
| `web/login.sh` | `curl -d "password=tulip7&user=app" https://example.com` |
| `web/backup.sh` | `cd /app;PGPASSWORD=tulip7 pg_dump shop` |
| `web/.env` | `CONN=Server=db;User=sa;Password=tulip7 # live` |
| `web/db.js` | ``connect(`Server=db;Password=tulip7`);`` |
| `web/.env` | `MAIL=smtp://app:tulip7@mail.example.com:587?from=shop@example.com` |

- Right: the same answer as above. SPEC.md closes a credential only when it's absent from the latest
  snapshot. README.md warns that a value may be misread, but these are everyday forms with a clear end.
- Seen: one credential, with one file and no contractor. After step 3 it's `closed` and `absent`, and nothing
  is open. Its excerpt has only `***` for the value, so nothing warns her. Nor is the password masked: a
  dismissal's reason of `It is tulip7` comes back whole.
- One password also becomes two credentials. Give Bob `web`, send the `curl` line there, confirm `revoke`, and
  change only `user=app` to `user=shop`. Credential 1 is `closed`, and a new one is open without Bob.
- The other file's copy is also missed after `PGPASSWORD=tulip7;psql -h db`, `Uid=bob;Pwd={tulip7};` in a
  string, `# password: tulip7 (changed in May)` and `helm install --set "db.password=tulip7,db.user=bob"`.

**2. A SQL Server URL with an `@` in it lists a credential that isn't its password, and the hint shows part of a short password.**
The password is `Shop@123`, and `web/app.properties` has
`url=jdbc:sqlserver://db:1433;databaseName=shop;user=sa;password=Shop@123`.

- Right: the same answer as above, with the hint `***`. NOTES.md says that a value of under 20 characters shows nothing.
- Seen: the hint is `***Shop`, which is half of the password. Bob isn't listed, `Shop@123` isn't masked in a
  reason, and after step 3 the only credential is `closed`. Changing just the port also closes it, and adds a new one.
- `url=jdbc:sqlserver://db:1433;password=tulip7;user=app@srv` is wrongly closed too, with the hint `***=app`.

**3. A hint can show a whole password.** Send `curl -d "client_secret=tulip7&password=4821" https://example.com`.

- Right: no reply has `4821`. SPEC.md says that no response shows a whole secret.
- Seen: the list has one credential, with the hint `***4821`.

**4. A dismissal lapses when a copy only moves down a line, in a file with a byte-order mark.** This is minor.
Send `.env` with `"\ufeffAPI_TOKEN=changeme\r\n"`, dismiss it, and send `"\ufeff# Sample\r\nAPI_TOKEN=changeme\r\n"`.

- Right: still `dismissed`. README.md says that a move to another line doesn't count, and NOTES.md that an
  excerpt keeps the setting's name.
- Seen: the excerpt is first `…=***`, and then `API_TOKEN=***`. The snapshot has `lapsed` 1, and the credential is `open`.

### For the owner to decide

Each of these was tried. Most are gaps that README.md or NOTES.md names, and none is counted as a bug.

- **No longer skipping a folder leaves out its former readers.** Bob could read `vendor` in 2024. Snapshot 1 has
  a password there and skips it, and snapshot 2 has the same file and doesn't. Nobody is listed, and
  `absent_before` names snapshot 1, which had the password. Moving the baseline lists Bob, but no reply suggests it.
- **Skipped files are still searched for known values,** though the ticket says that the scan passes over them.
  That keeps a live password open. But a new copy there lapses a dismissal, and it can get a snapshot refused: with
  `DB_PASSWORD=test` and 10,000 of `test` in a skipped file, renaming that file gets 422.
- **A skipped file's own password can be shown whole.** With `tulip7` known, the lines `PASSWORD=moonlight` and
  `moonlight: tulip7` give the excerpt `moonlight: ***`. A key that's only in a file's name is shown too.
  And a skipped `DB_PASSWORD=tulip7@#&` gives `DB_PASSWORD=***@#&`, where NOTES.md says that it's `***`.
- **A repeated request can say `closed` of a value that has returned.** Confirm `revoke` of an absent value with an
  `idempotency-key`, bring the value back, and repeat the request. It gets 200 `closed`, with the header
  `x-already-done`, while the list says `open`. A stale `dismissed` is refused with 409, by NOTES.md.
- **A copy that's encoded, or follows joined options, lets a credential close:** `mysql -Bptulip7`, base64, or
  UTF-16 that's sent byte for byte. `Shop%40123` in a URL closes `Shop@123`, and is a new credential.
- **A dismissal outlasts a change of meaning,** as from `echo tulip7` to `login tulip7`.
- **A mistyped grant isn't flagged.** One of `Web` gets 201, and lists nobody for `web`. One from 2030 counts now.
- **A teammate can recover a deleted password.** One snapshot of 100,000 guesses gave a six-digit one by its line number.
- **A data file that's cut short starts with its older half.** It served 121 of 182 snapshots, and only the log
  said that an incomplete line was removed. That's the store's way of starting, but README.md says nothing of backups.

## 2027-01-08, a second review, of 56ab408

The code is the same as above, so this looked elsewhere. Tried on the built server: pairs of different secrets
that might be merged; 19 kinds of private key, and one key written 8 ways; 12 million short files of random
syntax, with no panic; lock files, embedded images and 2 MB lines, each under 2 s; 1,000 grants with 20,000
copies, and 5,000 snapshots, each with a restart; paging, odd dates and contractors' names; deleted accounts and
a reused name; data saved by three earlier commits; and a search of the data and the log for a password.

### Bugs, worst first

Both use these steps, each time in a new project:

1. Send a snapshot with the first secret's file in `web/`, and confirm `revoke` for credential 1.
2. Send that file again, with the second secret's file in `ops/`.
3. Send a snapshot with neither.

With `PW=tulip7` and `PW=zebra9` in `.env`, the answer is right: step 2 has `new` 1, and after step 3 the second
credential is still `open`.

**1. Two different passwords become one credential, so one that was never revoked is closed.**
In the first review's bug 1, text after a password is taken for part of it. Here, some or all of the password is left out.

| File | First | Second |
|-|-|-|
| `init.sql` | `UPDATE user SET password=PASSWORD('tulip7');` | the same with `zebra9` |
| `.env` | `AUTH_TOKEN=Bearer tulip7` | the same with `zebra9` |
| `app.properties` | `db.password=Blue Horse 42` | the same with `Blue Tiger 77` |
| `app.json` | `{"Db":"Server=db; Password=Smith&Sons1;"}` | the same with `Smith&Co2024` |
| `app.service` | `Environment=DB_PASSWORD=Shop,2023` | the same with `Shop,2024` |

- Right: the same answer as above. SPEC.md groups identical values, and closes a credential only when it's
  confirmed revoked. The `app.json` pair gets that answer if there's no space before `Password`.
- Seen: step 2 has `new` 0, and shows the second password as a `leftover` that's already `revoked`. After step 3
  the only credential is `closed`, and nothing is open.
- A dismissed sample hides a real value. Dismiss `AUTH_TOKEN=Bearer changeme`, and change it to
  `AUTH_TOKEN=Bearer tulip7`. The snapshot has `new` 0 and `lapsed` 0, and the only credential stays `dismissed`.
- A proper replacement doesn't close. After step 1, put the second password in place of the first. Credential 1
  stays `open` and `leftover`, though no file has its password.
- The password isn't masked. With `init.sql`, a dismissal's reason of `It is tulip7` comes back whole.

**2. Two different private keys become one credential, with the same result.** Make each `key.pem` by a run of

    openssl ecparam -name prime256v1 -genkey -noout -param_enc explicit

- Right: two credentials, as without `-param_enc explicit`. NOTES.md says that a key is known by its middle
  line, but these keys are unrelated, and revoking one does nothing to the other.
- Seen: one credential, with the hint `***D54W` whichever key is sent. Step 2 has `new` 0, and after step 3 it's
  `closed`. A new key in place of a dismissed one stays `dismissed`, and in place of a revoked one is a `leftover`.
- Such keys are merged on secp384r1, secp521r1 and secp256k1 too, and in PKCS #8. So are two from
  `openssl gendsa` with one file of parameters. The commoner kinds were kept apart: RSA, Ed25519 and named curves.

### For the owner to decide

Each of these was tried, and none is counted as a bug.

- **A password that's escaped where it's found has its plain copies missed.** With
  `<password>Smith&amp;Sons1</password>` in `web`, and `./login app 'Smith&Sons1'` in `ops`, a reader of `ops` isn't
  listed. The credential closes while the script has it, and `Smith&Sons1` isn't masked in a reason. So it goes for
  JSON's `\/`, a properties file's `\:`, PHP's `\$` and Compose's `$$`. "Which copies count" names only the reverse.
- **Putting a key's line breaks back closes it.** Send an RSA key with its line breaks removed, confirm `revoke`,
  and send it with them. It's `closed`, and the same key is a new credential without its former reader.
- **A file that hasn't changed can have its former readers left out.** Bob could read `ops` in 2024. Snapshot 1 has
  `./login app tulip7` there, and snapshot 2 adds `PW=tulip7` elsewhere. Both files are listed, but Bob isn't.
- **A random word that's mostly a dismissed value is never listed.** Dismiss `ID=` and 32 hex digits, and then add
  `-q7Lr2Xv9Kd4Mn8Bz1Tc6Wy3H` to them. The snapshot has `new` 0 and `lapsed` 0.
- **One harmless file can get a snapshot refused, and the 422 doesn't say which.** An email with a 300 kB attachment
  does it, and so does a notebook with ten 80 kB images, or 11 kB of zero bytes in a SQL dump when a password is
  `00000000`. Short of that, a `go.sum` of 500 lines adds 492 false alarms, and a `composer.lock` one for each package.
- **False alarms use up a project's room for good.** With 19,999 copies of a dismissed `test` deleted, a snapshot
  in which a closed password returns gets 422, so it stays `closed`. Withdrawing a grant frees no room either.
- **Some everyday passwords aren't picked out:** `"Server=db; User Id=sa; Password=tulip7;"` in C#, though it is
  without the spaces, `pg_connect("host=db password=tulip7")` in PHP, `PASSWORD=N'tulip7'`, and `db.password=my dog Rex 42`.
- **`?presence=leftover` omits a value that has ever returned,** even once it's revoked again and removed from one of
  its two files. It stays `returned`. And merely renaming a file makes its value a `leftover`.
- **A mask can give a weak password away.** With the password `postgres`, a file is shown as `***ql.conf`.
