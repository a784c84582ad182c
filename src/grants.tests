import server/scenarios
import ./scenes { let_read, set_up_team, with_server }

test "only the client records or withdraws a grant, and a withdrawn one stays listed"
    with scenarios {
  with_server(() => {
    (cleo, fay, project) = set_up_team()
    expect let_read(fay, project, "Bob", "app").status() == 403
    id = let_read(cleo, project, "Bob", "app").text_at("id")
    expect fay.delete("{project}/grants/{id}").status() == 403
    expect cleo.delete("{project}/grants/{id}").status() == 204
    expect fay.get("{project}/grants").json_at("grants.0.withdrawn") == "true"
  })
}

test "a grant needs a name, a plain folder and dates in order" with scenarios {
  with_server(() => {
    (cleo, _, project) = set_up_team()
    expect let_read(cleo, project, " ", "app").status() == 400
    expect let_read(cleo, project, "Bob", "app/").status() == 400
    expect let_read(cleo, project, "Bob", "app", "2025-01-02", "2025-01-01").status() == 400
    expect let_read(cleo, project, "Bob", ".", "2025-01-01", "2025-01-01").status() == 201
  })
}

test "a contractor has one spelling" with scenarios {
  with_server(() => {
    (cleo, _, project) = set_up_team()
    for name in ["Bob Ng", " bob ng"] { _ = let_read(cleo, project, name, "app") }
    expect cleo.get("{project}/grants").text_at("grants.1.contractor") == "Bob Ng"
  })
}

test "names that differ only in the spacing between words are one contractor" with scenarios {
  (name, listed) = each(
    ("Bob  Ng", "Bob Ng"),
    ("bob\tng ", "Bob Ng"),
    ("Bob\u{a0}Ng", "Bob Ng"),
    ("Bo Bng", "Bo Bng"),
  )
  with_server(() => {
    (cleo, _, project) = set_up_team()
    for typed in ["Bob Ng", name] { _ = let_read(cleo, project, typed, "app") }
    expect cleo.get("{project}/grants").text_at("grants.1.contractor") == listed
  })
}
