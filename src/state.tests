// These tests break each rule in `State.rules` on purpose. The routes never do, so nothing else
// would notice if a rule were weakened or removed.

import ./credential { Stamp, Stay }

const first_day = time.date(Moment.epoch())

fn add_project(edit state: State, project: Str, client: Str) {
  state.projects.insert(project, Private(project, Project { name: "Shop" }))
  state.seats.insert((project, client), :client)
}

fn put_credential(edit state: State, path: Str, gone_in: Stamp? = none) {
  stay = Stay { path, absent_before: none, gone_in, sightings: [] }
  state.credentials.put(("shop", 1), Private("shop", Credential {
    reason: :context,
    stays: [stay],
  }))
}

fn add_grant(edit state: State, number: Int) {
  grant = Grant {
    contractor: "Bob",
    folder: ".",
    from: first_day,
    until: none,
    snapshots_before: 0,
  }

  state.grants.insert(("shop", "{number}"), Private("shop", grant))
}

fn add_snapshot(edit state: State, number: Int) {
  snapshot = Snapshot {
    taken_on: first_day,
    received_at: Moment.epoch(),
    file_count: 0,
    tally: Tally { new: 0 },
  }

  state.snapshots.insert(("shop", number), Private("shop", snapshot))
}

// Cleo is the client of the project "shop", and Fay is its freelancer.
fn shop() -> State {
  var state = State {}
  add_project(edit state, "shop", "cleo")
  state.seats.insert(("shop", "fay"), :freelancer)
  put_credential(edit state, ".env")
  state
}

fn is_allowed(user_id: Str, make_edit: fn(edit State)) -> Bool {
  before = shop()
  var after = copy before, tx = saved_state.fake_tx(user_id, Moment.epoch())
  make_edit(edit after)
  saved_state.run_rules(before, after, edit tx)
  tx.broken_rule is none
}

test "only its client makes or deletes a project" {
  user = each("cleo", "fay", "sam")
  expect is_allowed(user, state => state.remove_project("shop")) == (user == "cleo")
  expect is_allowed(user, state => add_project(edit state, "blog", "cleo")) == (user == "cleo")
}

test "only the client changes the team, though anyone may leave" {
  user = each("cleo", "fay", "sam")
  expect is_allowed(user, state => state.seats.put(("shop", "sam"), :freelancer))
    == (user == "cleo")
  expect is_allowed(user, state => state.seats.remove(("shop", "fay"))) == (user != "sam")
  expect not is_allowed("fay", state => state.seats.put(("shop", "fay"), :client))
}

test "a client has at most 10 projects" {
  expect is_allowed("cleo", state => for i in 0..9 { add_project(edit state, "{i}", "cleo") })
  expect not is_allowed("cleo", state => for i in 0..10 { add_project(edit state, "{i}", "cleo") })
}

test "a team has at most 50 people" {
  added = each(48, 49)
  expect is_allowed(
    "cleo",
    state => for i in 0..added { state.seats.put(("shop", "{i}"), :freelancer) },
  ) == (added == 48)
}

test "only the client says who had access" {
  user = each("cleo", "fay", "sam")
  expect is_allowed(user, state => add_grant(edit state, 1)) == (user == "cleo")
}

test "only its team changes a project's register" {
  (user, is_on_team) = each(("cleo", true), ("fay", true), ("sam", false))
  expect is_allowed(user, state => add_snapshot(edit state, 1)) == is_on_team
  expect is_allowed(user, state => state.vaults.put("shop", Private("shop", Vault { sealed: "" })))
    == is_on_team
  expect is_allowed(user, state => put_credential(edit state, ".env", Stamp {
    number: 2,
    taken_on: first_day,
  })) == is_on_team
}

test "a credential's history lasts as long as its project" {
  expect not is_allowed("cleo", state => put_credential(edit state, "elsewhere"))
  expect not is_allowed("cleo", state => state.credentials.remove(("shop", 1)))
}

test "a project has at most 1,000 grants and 5,000 snapshots" {
  over = each(0, 1)
  expect is_allowed("cleo", state => for i in 0..1_000 + over { add_grant(edit state, i) })
    == (over == 0)
  expect is_allowed("cleo", state => add_snapshot(edit state, 5_000 + over)) == (over == 0)
}

test "a project goes with its client's account, and not with a freelancer's" {
  (user, left) = each(("cleo", 0), ("fay", 1))
  var state = shop(), tx = saved_state.fake_tx(user, Moment.epoch())
  state.remove_member(edit tx, user)
  expect state.projects.size() == left and state.seats.size() == left
  expect state.credentials.size() == left
}
