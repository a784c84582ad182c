// The rule on stale replies: a request that repeats an idempotency key is never told that a
// credential is dismissed or closed, since it may have reopened. It gets 409 already_done.
import error
import json { Json }
import server/http { Request, Response, SignedIn }
import server/saved_state { Tx }
import ./credential { Credential, Presence, Status }
import ./state { database, State }

data Standing is Json { status: Status, presence: Presence }

// Makes a change, and replies with the standing of the credential that it returns. Every write
// that shows a status goes through here.
pub inline fn write_standing(
  request: Request,
  caller: SignedIn<Text>,
  change: fn(edit State, edit Tx) -> Credential fails error.Error,
) -> Response {
  response = database.write(request, caller, (state, tx) => {
    credential = change(edit state, edit tx)

    // The store doesn't keep a secret response, and refuses its repeat.
    if credential.status() is not :open { tx.mark_response_secret() }
    http.json_of(200, Standing { status: credential.status(), presence: credential.presence() })
  })

  // Earlier versions did keep one that said `closed`.
  if response.is_repeat and response.bytes() is some(body) and body.contains(`"closed"`) {
    fail error.conflict("That was done already.", code: "already_done")
  }

  response
}
