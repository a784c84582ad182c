import server/scenarios { anonymous }
import ./scenes { add_project, dismiss, mark, send, set_up_team, sign_up, with_server }

test "a project is seen by its team, and nobody else" with scenarios {
  with_server(() => {
    (cleo, fay, project) = set_up_team()
    expect cleo.get(project).int_at("team.size") == 2
    expect fay.get(project).text_at("name") == "Shop"
    expect fay.get("/projects").text_at("projects.0.role") == "freelancer"

    sam = sign_up("sam")
    expect sam.get(project).status() == 404 and sam.get("/projects").int_at("projects.size") == 0
    expect anonymous().get(project).status() == 401
  })
}

test "only the client picks the team or deletes the project" with scenarios {
  with_server(() => {
    (cleo, fay, project) = set_up_team()
    _ = sign_up("sam")
    expect fay.post("{project}/team", `{"name":"sam"}`).status() == 403
    expect cleo.post("{project}/team", `{"name":"nobody"}`).status() == 422
    expect cleo.post("{project}/team", `{"name":"cleo"}`).status() == 409
    expect fay.delete(project).status() == 403
    expect cleo.delete(project).status() == 204
    expect fay.get(project).status() == 404
  })
}

test "a freelancer who leaves or is removed is shut out, and the client stays" with scenarios {
  is_removed = each(true, false)
  with_server(() => {
    (cleo, fay) = (sign_up("cleo"), sign_up("fay"))
    project = add_project(cleo)
    cleo_id = cleo.get(project).text_at("team.0.id")
    fay_id = cleo.post("{project}/team", `{"name":"fay"}`).text_at("id")
    expect fay.delete("{project}/team/{cleo_id}").status() == 403
    expect cleo.delete("{project}/team/{cleo_id}").status() == 409

    remover = if is_removed { cleo } else { fay }
    expect remover.delete("{project}/team/{fay_id}").status() == 204
    expect fay.get(project).status() == 404
  })
}

test "a freelancer's projects come 20 at a time" with scenarios {
  with_server(() => {
    fay = sign_up("fay")
    var joined = List<Text>()
    for client in ["cleo", "carl", "cora"].map(name => sign_up(name)) {
      for _ in 0..7 {
        project = add_project(client)
        expect client.post("{project}/team", `{"name":"fay"}`).status() == 201
        joined.push(project)
      }
    }

    first = fay.get("/projects")
    last = fay.get("/projects?from={first.text_at("next").percent_encode()}")
    expect first.int_at("projects.size") == 20
    expect last.int_at("projects.size") == 1 and not last.body.contains(`"next"`)
    ids = List.filled_by(20, at => first.text_at("projects.{at}.id"))
      + [last.text_at("projects.0.id")]
    expect ids.map(id => "/projects/{id}").sorted() == joined.sorted()
  })
}

test "a freelancer's name stays on her work after she deletes her account" with scenarios {
  with_server(() => {
    (cleo, fay, project) = set_up_team()
    first = "{project}/credentials/1"
    _ = send(fay, project, [(".env", "PW=tulip7")])
    _ = mark(fay, first, "revoke")
    _ = dismiss(fay, first, 1)
    expect fay.delete("/me").status() == 204

    (team, shown) = (cleo.get(project), cleo.get(first))
    expect team.int_at("team.size") == 1 and team.text_at("team.0.name") == "cleo"
    expect shown.text_at("status") == "dismissed" and shown.text_at("dismissal.by") == "fay"
    expect shown.text_at("checklist.steps.2.step") == "revoke"
    expect shown.text_at("checklist.steps.2.by") == "fay"
  })
}
