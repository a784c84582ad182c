// Puts a secret into every text that the service takes, and looks for it in every response.
import server/scenarios
import ./scenes { add_project, let_read, mark, send, sign_up, with_server }

test "no response shows a secret, even in text that was saved before it was known" with scenarios {
  with_server(() => {
    (cleo, fay) = (sign_up("cleo"), sign_up("fay-sunshine"))
    project = add_project(cleo, "The sunshine shop")
    _ = cleo.post("{project}/team", `{"name":"fay-sunshine"}`)
    _ = send(fay, project, [("sunshine/.env", "sunshine_pw=tulip7 # was moonlight")])
    expect fay.get("{project}/credentials/1").contains("sunshine")

    accepted = [
      send(fay, project, [("sunshine.sh", "PW=sunshine TOKEN=tulip7 ./run sunshine tulip7")]),
      mark(fay, "{project}/credentials/1", "revoke"),
      let_read(cleo, project, "Bob, who knew tulip7", "sunshine"),
      fay.get("{project}/grants"),
      fay.get("/projects"),
      fay.get(project),
      fay.get("{project}/snapshots"),
      fay.get("{project}/credentials"),
      fay.get("{project}/credentials/1"),
      fay.get("{project}/credentials/2"),
    ]
    refused = [
      send(fay, project, [("/sunshine", "PW=sunshine")]),
      send(fay, project, [], taken_on: "sunshine"),
      fay.post("{project}/snapshots", `{"files":[],"sunshine":1}`),
      fay.post("{project}/snapshots", `{"files":[{"path":"a","content":"","sunshine":1}]}`),
      fay.post("{project}/snapshots", `{"files":[],"sunshine":{"tulip7":1,"tulip7":2}}`),
      fay.post("{project}/snapshots", "PW=sunshine"),
      fay.get("{project}/credentials?status=sunshine"),
      fay.get("{project}/credentials/sunshine"),
    ]

    expect accepted.all(reply => reply.status() < 300)
      and refused.all(reply => 400 <= reply.status() < 500)
    for secret in ["sunshine", "tulip7", "moonlight"] {
      for reply in accepted { expect not reply.contains(secret) }
      for reply in refused { expect not reply.contains(secret) }
    }
  })
}
