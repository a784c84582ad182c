import server/scenarios { kill, start }
import ./scenes { send, set_up_team, with_server }

test "a credential shows where its copies are and were" with scenarios {
  with_server(() => {
    (cleo, fay, project) = set_up_team()
    _ = send(
      fay,
      project,
      [(".env", "HOST=db\nPW=tulip7"), ("run.sh", "login tulip7")],
      "2027-01-01",
    )
    _ = send(fay, project, [("run.sh", "login tulip7 q7Zp2LmX9vRt4KbW8nYc")])
    shown = cleo.get("{project}/credentials/1")
    expect shown.text_at("presence") == "leftover" and shown.text_at("hint") == "***"
    expect shown.json_at("history.0")
      == `{"path":".env","gone_in":{"number":2,"taken_on":"2027-03-01"},"copies":[{"line":2,"excerpt":"PW=***"}]}`

    new = cleo.get("{project}/credentials?presence=present")
    expect new.int_at("total") == 1 and new.text_at("credentials.0.hint") == "***8nYc"
    expect new.text_at("credentials.0.found_by") == "randomness"
    expect cleo.get("{project}/credentials?offset=1&limit=1").int_at("credentials.0.id") == 2
    expect cleo.get("{project}/credentials?offset=9").int_at("credentials.size") == 0
    expect cleo.get("{project}/credentials/3").status() == 404
  })
}

test "with the wrong key, nothing is shown and no leftover is taken to be gone" with scenarios {
  with_server(() => {
    (_, fay, project) = set_up_team()
    _ = send(fay, project, [(".env", "PW=tulip7")])
    kill()
    start(["REGISTER_KEY={"x".repeat(32)}"])
    expect fay.get("{project}/credentials").status() == 500
    expect send(fay, project, [("run.sh", "login tulip7")]).status() == 500
  })
}
