# Notes

## Open questions
- Should a long passphrase lose its hint? Plain words are taken for one password, and keep the hint that they
  had. But the text may be a sentence that ends in a short password, as `password: was moonlight and is now rose`
  is, and the hint then breaks rule 14. Only hiding the hint of every value with a space would rule that out.

## Rules that must always hold
1. No response shows a whole secret, even in the text around it, and even one that's dismissed.
2. A credential is closed only when it's confirmed revoked and absent from the latest snapshot.
3. Deleting a secret from a file never clears the record of who could have seen it.
4. A value is one credential, however many copies it has, and no leftover or returning copy is missed.
5. Only my project's team can see or change it, and only I, the client, say who had access.
6. Every copy counts toward who could have seen it, whether or not anything there marks it as a secret.
7. Moving the baseline never clears anyone who could have seen a credential, and only the client moves it.
8. If any project has saved values and `REGISTER_KEY` opens none of them, the server doesn't start.
9. A credential is never shown as dismissed once a snapshot has brought a new copy since it was last dismissed.
10. Dismissing never closes a credential, and never clears anyone who could have seen it.
11. A file in a skipped folder never adds a credential to the list.
12. A snapshot that skips nothing is judged exactly as it was before folders could be skipped.
13. Revoking or dismissing one secret never closes or hides a different one.
14. A hint shows nothing of a password of under 20 characters.

## Other rules
The owner has settled these:
- A value that's in a file in the baseline snapshot, or in an earlier one, has always been in that file.
  That changes who could have seen it and the ranking, but not the day it left, or anything else that's shown.
- The baseline starts at 1, and only moves forward. The same number gets 200, a lower one 409, and one
  that's no snapshot's 400.
- A returning value's checklist starts again.
- A backdated snapshot clears nobody who was already recorded. To go by the dates alone, submit old
  snapshots before the grants.
- Anyone on the team may dismiss a credential that isn't closed, for the latest snapshot, or remove a
  dismissal. A coincidence needs `revoke` confirmed, and goes when that's taken back.
- A dismissal lapses for good when some file has more copies with a given excerpt than in the snapshot before.
- Files aren't kept, so a value isn't looked for in snapshots from before it was recognized.
- A snapshot may `skip` up to 50 folders, for itself alone. They're written and matched like a grant's, but
  `.` gets 400. `skipped` counts each of their files once, and `files` and the check of paths still cover them.
- A skipped folder is still searched for known values.
- A value that's first recognized in a formerly skipped folder counts from the snapshot before, until the
  client moves the baseline.
- In a properties file, a password may have spaces. A space after a connection string's `;` makes no difference.
- A repeated `idempotency-key` gets 409 `already_done` if its first reply said `dismissed` or `closed`.

The rest:
- A copy of a known value in a skipped folder counts like any other, toward the limit on copies too. That
  includes a value that another file adds in the same snapshot.
- A `skip` of `null` is the same as none.
- In an excerpt from a skipped file, what would have been picked out is `***` too, though it isn't listed.
- A secret has at least 4 bytes, or 20 if only its randomness marks it. UUIDs, labeled digests and
  certificates aren't taken for random secrets.
- README.md says where a value ends, what a private key is known by, and which copies count.
- A random value leaves out an option, an escape or a path before it.
- `Basic` and `Token` are left out of a value as `Bearer` is, unless its name says that it's a password.
  So are SQL's `MD5(…)` and its like.
- In a connection string that's a template, such as C#'s `$"…"`, `Password={…}` holds no value.
- An excerpt keeps punctuation, the name of a setting that begins the line, and the secret's own name.
  Secrets are `***`, and other words `…`.
- Masking covers a project's own secrets, in text from people and files. The API's own words, ids,
  numbers and dates aren't masked.
- Paths, names and excerpts are stored unencrypted. Values, and the reasons for dismissals, are encrypted.
- Paths are relative, use `/` and are case-sensitive. A grant covers all below its folder, or `.` for all.
- Days are in UTC, and a grant includes both of its own. With no `until`, the access hasn't ended.
- A value counts as in a file from the day of the last snapshot without it to the day of the next.
- Snapshots come oldest first, and none is dated after today. A file that's left out counts as deleted.
- Until a project has a snapshot, setting its baseline gets 400, even to 1.
- A URL with a doubled slash gets 404.
- Of two snapshots that overlap, one may get 409 and has to be sent again. One that repeats an
  `idempotency-key` gets 409 `already_done`.
- Once someone has left a team, repeating the key of any of their earlier writes gets 409 `already_done`.
- The ranking goes by status (open, dismissed, closed), then by contractors, and then by files, past or present.
- An excerpt can change though its file doesn't, when a word near the copy is newly recognized as a secret.
  That lapses a dismissal too.
- A returning value leaves its lapsed coincidence on record, though it's no longer revoked. Setting `revoke`
  to not done takes nothing back then, so it removes nothing.
- Contractors' names that differ only in case or spacing are one contractor. Any run of whitespace is
  one space, so `Bob  Ng` is `Bob Ng`, but `BobNg` isn't.
- A withdrawn grant stops counting, but stays in the list of grants. It can't be edited or restored.
- Anyone on the team may confirm a step or take that back. It keeps the name of whoever was first.
- Deleting a project, or its client's account, deletes its whole record.
- A snapshot's request has at most 4 MiB. A project has at most 5,000 values, of 1 MiB in all, and
  20,000 copies past and present. A snapshot that would go over gets 422, and nothing is saved.
- A client has at most 10 projects, each with 50 people, 1,000 grants and 5,000 snapshots.
