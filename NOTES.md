# Notes

## Open questions
1. Should the client be able to void a snapshot? If the first one is empty or lacks a folder, the values
   there count as new in the second, so contractors who had left aren't listed. Only a new project mends it.
2. Should guessing be limited? One snapshot can hold 500,000 guesses, and a copy's line number says which
   is right. So a teammate can recover a weak password that was deleted before they joined.
3. Should a credential close while a file has it encoded or run into a word, as in `p%40ss` or `-Bptulip7`?
   It does now (README.md). Decoding would find more copies, and raise more false alarms.
4. Should the server refuse to start with a `REGISTER_KEY` that doesn't open its data? Now it starts, and
   encrypts new projects under that key. Their teams' `GET /projects` then fails once the old key is back.
5. Should a grant that covers no file be flagged? A folder with another case, or with `é` as two
   characters as on some Macs, silently lists nobody.
6. Should more be hidden? A key that's only in a file's name is shown, and so is an unrecognized password
   that's written like a name, as in `"moonlight": "***"`, or one project's secret in another's name.
7. Should accounts or snapshots be limited? Anyone may join, add any account to a project without asking,
   and send a snapshot that's built to use all of its 30 s of CPU time.
8. Should a grant that begins in the future count already? It lists its contractor now.

## Rules that must always hold
1. No response shows a whole secret, even in the text around it.
2. A credential is closed only when it's confirmed revoked and absent from the latest snapshot.
3. Deleting a secret from a file never clears the record of who could have seen it.
4. A value is one credential, however many copies it has, and no leftover or returning copy is missed.
5. Only my project's team can see or change it, and only I, the client, say who had access.
6. Every copy counts toward who could have seen it, whether or not anything there marks it as a secret.

## Other rules
The owner has settled these:
- A value in the first snapshot has always been there.
- A returning value's checklist starts again.
- A backdated snapshot clears nobody who was already recorded. To go by the dates alone, submit old
  snapshots before the grants.
- For now, a false alarm can't be dismissed. So a password that's also an ordinary word, such as
  `postgres`, stays open while that word is in any file.
- Files aren't kept, so a value isn't looked for in snapshots from before it was recognized.

The rest:
- A secret has at least 4 bytes, or 20 if only its randomness marks it. UUIDs, labeled digests and
  certificates aren't taken for random secrets.
- A value without quotes ends at what looks like the next command, setting or comment. A random one leaves
  out an option, an escape or a path before it. A random word that's mostly a known value is a copy of it.
- A private key is known by its middle line. README.md says which copies count.
- An excerpt keeps punctuation, the name of a setting that begins the line, and the secret's own name.
  Secrets are `***`, and other words `…`.
- A `hint` is the last 4 bytes of a value of 20 characters or more. A shorter one shows nothing.
- Masking covers a project's own secrets, in text from people and files. The API's own words, ids,
  numbers and dates aren't masked. A teammate can confirm a guess at a secret by seeing it masked.
  Joining or logging in repeats the account's own name unmasked, since it's about no project.
- Paths, names and excerpts are stored unencrypted. Values are encrypted.
- Paths are relative, use `/` and are case-sensitive. A grant covers all below its folder, or `.` for all.
- Days are in UTC, and a grant includes both of its own. With no `until`, the access hasn't ended.
- A value counts as in a file from the day of the last snapshot without it to the day of the next.
- Snapshots come oldest first, and none is dated after today. A file that's left out counts as deleted.
- A URL with a doubled slash gets 404.
- Of two snapshots that overlap, one may get 409 and has to be sent again. One that repeats an
  `idempotency-key` gets 409 `already_done`.
- Once someone has left a team, repeating the key of any of their earlier writes gets 409 `already_done`.
- The ranking puts open credentials first, then goes by contractors, and then by files, past or present.
- Contractors' names that differ only in case or spacing are one contractor. Any run of whitespace is
  one space, so `Bob  Ng` is `Bob Ng`, but `BobNg` isn't.
- A withdrawn grant stops counting, but stays in the list of grants. It can't be edited or restored.
- Anyone on the team may confirm a step or take that back. It keeps the name of whoever was first.
- Deleting a project, or its client's account, deletes its whole record.
- A snapshot's request has at most 4 MiB. A project has at most 5,000 values, of 1 MiB in all, and
  20,000 copies past and present. A snapshot that would go over gets 422, and nothing is saved.
- A client has at most 10 projects, each with 50 people, 1,000 grants and 5,000 snapshots.
