// These tests break each rule in `State.rules` on purpose. The routes never do, so nothing else
// would notice if a rule were weakened or removed.

fn add_project(edit state: State, project: Str, client: Str) {
  state.projects.insert(project, Private(project, Project { name: "Shop" }))
  state.seats.insert((project, client), :client)
}

// Cleo is the client of the project "shop", and Fay is its freelancer.
fn shop() -> State {
  var state = State {}
  add_project(edit state, "shop", "cleo")
  state.seats.insert(("shop", "fay"), :freelancer)
  state
}

fn is_allowed(user_id: Str, make_edit: fn(edit State)) -> Bool {
  before = shop()
  var after = copy before, tx = saved_state.fake_tx(user_id, Moment.epoch())
  make_edit(edit after)
  saved_state.run_rules(before, after, edit tx)
  tx.broken_rule is none
}

test "only its client makes or deletes a project" {
  user = each("cleo", "fay", "sam")
  expect is_allowed(user, state => state.remove_project("shop")) == (user == "cleo")
  expect is_allowed(user, state => add_project(edit state, "blog", "cleo")) == (user == "cleo")
}

test "only the client changes the team, though anyone may leave" {
  user = each("cleo", "fay", "sam")
  expect is_allowed(user, state => state.seats.put(("shop", "sam"), :freelancer))
    == (user == "cleo")
  expect is_allowed(user, state => state.seats.remove(("shop", "fay"))) == (user != "sam")
  expect not is_allowed("fay", state => state.seats.put(("shop", "fay"), :client))
}

test "a client has at most 10 projects" {
  expect is_allowed("cleo", state => for i in 0..9 { add_project(edit state, "{i}", "cleo") })
  expect not is_allowed("cleo", state => for i in 0..10 { add_project(edit state, "{i}", "cleo") })
}

test "a team has at most 50 people" {
  added = each(48, 49)
  expect is_allowed(
    "cleo",
    state => for i in 0..added { state.seats.put(("shop", "{i}"), :freelancer) },
  ) == (added == 48)
}

test "a project goes with its client's account, and not with a freelancer's" {
  (user, left) = each(("cleo", 0), ("fay", 1))
  var state = shop(), tx = saved_state.fake_tx(user, Moment.epoch())
  state.remove_member(edit tx, user)
  expect state.projects.size() == left and state.seats.size() == left
}
