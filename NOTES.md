# Notes

## Open questions
- **How long had a value been there before the first snapshot?** Nobody knows, so it's taken to have
  always been there.
- **Does a revocation still count once the value comes back?** It may have been restored along with
  its account, so it has to be confirmed again.

## Rules that must always hold
1. No response shows a whole secret, even in the text around it.
2. A credential is closed only when it's confirmed revoked and absent from the latest snapshot.
3. Deleting a secret from a file never clears the record of who could have seen it.
4. A value is one credential, however many copies it has, and no leftover or returning copy is missed.
5. Only my project's team can see or change it, and only I, the client, say who had access.
