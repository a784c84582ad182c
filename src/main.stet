// The Inherited Credentials Register: an HTTP service that finds credentials in a project's files,
// and tracks each one until former contractors can no longer use it.
//
// What must never happen, and what stops it:
// - A response shows a whole secret. Values are private to secrets.stet, and a response's free text
//   is `Redacted`, which only `Secrets.redact` makes. package.stet keeps outside text out of
//   errors, and leaks.tests tries every route.
// - A credential is closed while it's in a file or isn't revoked. See the claims in
//   credential.stet, and those on `save` in snapshots.stet. repeats.stet gives no repeated
//   request a stored `closed`.
// - Two secrets are taken for one, so that revoking or dismissing one hides the other. That each is
//   picked out whole is tested in tracking.tests, and beside each of the scanner's modules.
// - A hint shows part of a short password. See the claims on `Secrets.hint`, and for a password
//   that's run together with other text, scanning/scan.tests.
// - A credential is shown as dismissed after a new copy has come. See the claims on
//   `Credential.observe` and `save`. `State.rules` refuses a change that adds a copy under a
//   dismissal, and repeats.stet stores no such reply for a repeated request.
// - A change clears someone who could have seen a secret. record.stet proves that none does, and
//   `State.rules` refuses any that loses a credential's history or a grant, or moves a baseline
//   back.
// - A copy of a known value is missed. See the claims on `run` in scanning/scan.stet. That the
//   value is picked out exactly is tested in scanning/bare.tests, connection.tests and scan.tests.
// - A skipped folder adds a credential, or hides a copy of a known one. See the claims on `run` and
//   `save`, whose claims about copies cover every file that was sent.
// - Someone outside a team reads or changes its project. See access.stet and `State.rules`.
// - Projects are encrypted under different keys. `main` doesn't serve with a key that opens none of
//   the saved values, which vault.tests tries.

import cores
import error
import settings
import system
import server/auth
import server/config
import server/http
import server/members
import server/private_rows
import server/saved_state
import ./access
import ./accounts
import ./grants
import ./projects
import ./register
import ./secrets
import ./snapshots
import ./state { database }
import ./vault

// With the claims in access.stet, this says that a project's rows are opened only for its team.
// The check of the key runs at startup, and returns nothing of what it opens.
claim never uses private_rows.read_as except [
  access.viewer_for,
  access.writer_for,
  state.State.rules,
  vault.check_key_opens,
]

// A value leaves `Secrets` only to be encrypted.
claim never uses secrets.Secrets.expose except [vault.seal]

fn add_routes(edit router: http.Router<Text>) {
  accounts.add_routes(edit router)
  projects.add_routes(edit router)
  grants.add_routes(edit router)
  snapshots.add_routes(edit router)
  register.add_routes(edit router)
  router.health("/healthz", () => true)
}

fn sign_in(request: http.SignInRequest) -> auth.SignIn<Text> {
  members.identify_caller(request, database.members())
}

// The library would repeat an unknown field's name, which may be a secret that was sent by mistake.
fn error_response(request: http.Request, failure: error.Error) -> http.Response {
  if failure.problems().any(problem => problem.kind is :unknown) {
    return http.coded_errors(
      request,
      error.bad_request("The body has an unknown field.", code: "unknown_name"),
    )
  }

  http.coded_errors(request, failure)
}

// The library would redirect a path with a doubled slash, and so repeat any secret that's in it.
data NoRedirects {}

NoRedirects is http.Order<Text> {
  fn answer(self, edit arrived: http.Arrived<Text>, steps: http.OrderSteps<Text>) -> http.Response {
    if arrived.request().path.contains("//") { fail error.not_found() }
    arrived.require_path()
    route = arrived.require_route()
    arrived.run(steps, route)
  }
}

// HOSTS lists the names that the server answers to, and DATA is the folder for its data.
pub fn main() {
  system.private_file_modes()  // so that this machine's other users can't read what it saves
  host = settings.host("HOST") else "127.0.0.1"
  port = settings.port("PORT") else 8080

  http_config = http.Config { max_body: 65_536, logged_params: ["project"] }

  // Check the settings first, since opening the data may upgrade it, and that can't be undone.
  http_config.validate(host)
  vault.check_key()
  with saved_state.Store = database.open() {
    vault.check_key_opens(database.state())

    // Up to four cores serve requests. They share what's provided above, and each has its own
    // copy of anything that's created inside this call (`stet doc SERVICE.cores`).
    cores.each(config.core_count(port), _ => {
      http.serve(
        host,
        port,
        http_config,
        sign_in,
        error_response,
        add_routes,
        store: database.upkeep(),
        order: NoRedirects {},
      )
    })
  }
}
