import server/scenarios { becomes_true, checkpoint, kill, program_is_running, start }
import ./scenes { add_project, send, set_up_team, with_server }

test "the server doesn't start with another key, and does again with the first" with scenarios {
  with_server(() => {
    (_, fay, project) = set_up_team()
    _ = send(fay, project, [(".env", "PW=tulip7")])
    listed = fay.get("{project}/credentials").body
    kill()

    since = checkpoint()
    start(["REGISTER_KEY={"x".repeat(32)}"])
    expect becomes_true(5s, () => not program_is_running())
    expect since.exit_codes() == [2] and since.was_logged("REGISTER_KEY")
    expect since.places_reached("x".repeat(32)).is_empty()

    start(["REGISTER_KEY={"k".repeat(32)}"])
    expect fay.get("{project}/credentials").body == listed
  })
}

test "a server whose projects have no values yet starts with any key" with scenarios {
  with_server(() => {
    (_, fay, project) = set_up_team()
    _ = send(fay, project, [(".env", "A=1")])
    start(["REGISTER_KEY={"x".repeat(32)}"])
    expect send(fay, project, [(".env", "PW=tulip7")]).int_at("credentials.new") == 1
  })
}
