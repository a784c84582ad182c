import server/scenarios {
  becomes_true, checkpoint, kill, stored_rows, program_is_running, send_sigterm, start,
}
import ./scenes { add_project, send, set_up_team, sign_up, with_server }

test "the server doesn't start with another key, and does again with the first" with scenarios {
  with_server(() => {
    (_, fay, project) = set_up_team()
    _ = send(fay, project, [(".env", "PW=tulip7")])
    listed = fay.get("{project}/credentials").body
    kill()

    since = checkpoint()
    start(["REGISTER_KEY={"x".repeat(32)}"])
    expect becomes_true(5s, () => not program_is_running())
    expect since.exit_codes() == [2] and since.was_logged("REGISTER_KEY")
    expect since.places_reached("x".repeat(32)).is_empty()

    start(["REGISTER_KEY={"k".repeat(32)}"])
    expect fay.get("{project}/credentials").body == listed
  })
}

test "a server whose projects have no values yet starts with any key" with scenarios {
  with_server(() => {
    (_, fay, project) = set_up_team()
    _ = send(fay, project, [(".env", "A=1")])
    start(["REGISTER_KEY={"x".repeat(32)}"])
    expect send(fay, project, [(".env", "PW=tulip7")]).int_at("credentials.new") == 1
  })
}

const letters: List<Text> = ["k", "x", "y"]  // Each key is one of these, 32 times.

type KeyNumber = Int where 0 <= it < 3

type Action =
  | restart(key: KeyNumber, after_crash: Bool)
  | add_empty
  | add_with_value
  | delete_oldest

type Actions = List<Action> where 4 <= it.size <= 9

test "whatever keys it's started with, a running server can read every project" (actions: Actions)
    with scenarios {
  set_time_limit(120s)
  with_server(() => {
    cleo = sign_up("cleo")
    var key = 0, projects = List<(Text, Bool)>()  // Each has whether it holds a value.
    for action in actions {
      match action {
        :restart(other, after_crash) => {
          if after_crash { kill() } else { send_sigterm() }
          (saved, since) = (stored_rows(), checkpoint())
          start(["REGISTER_KEY={letters[other].repeat(32)}"])
          if other == key or not projects.any(((_, has_value)) => has_value) {
            key = other
          } else {
            expect becomes_true(5s, () => not program_is_running())
            expect since.exit_codes() == [2] and stored_rows() == saved
            start(["REGISTER_KEY={letters[key].repeat(32)}"])
          }
        }
        :add_empty => projects.push((add_project(cleo), false))
        :add_with_value => {
          project = add_project(cleo)
          expect send(cleo, project, [(".env", "PW=tulip7")]).status() == 201
          projects.push((project, true))
        }
        :delete_oldest => if not projects.is_empty() {
          expect cleo.delete(projects.remove(0).0).status() == 204
        }
      }

      expect cleo.get("/projects").int_at("projects.size") == projects.size
    }
  })
}
