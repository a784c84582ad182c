// These tests break each rule in `State.rules` on purpose. The routes never do, so nothing else
// would notice if a rule were weakened or removed.

import ./credential { Stamp }
import ./dismissal { Dismissal }
import ./scanning/scan { Sighting }

const first_day = time.date(Moment.epoch())
const second_day = time.date(Moment.epoch() + 24h)

fn add_project(edit state: State, project: Str, client: Str) {
  state.projects.insert(project, Private(project, Project { name: "Shop" }))
  state.seats.insert((project, client), :client)
}

fn put_credential(edit state: State, path: Str, gone_in: Stamp? = none) {
  stay = Stay { path, absent_before: none, gone_in, sightings: [] }
  state.credentials.put(("shop", 1), Private("shop", Credential {
    reason: :context,
    stays: [stay],
  }))
}

fn bob() -> Grant {
  Grant { contractor: "Bob", folder: ".", from: first_day, until: none, snapshots_before: 0 }
}

fn add_grant(edit state: State, number: Int, take grant: Grant = bob()) {
  state.grants.put(("shop", "{number}"), Private("shop", grant))
}

fn add_vault(edit state: State, sealed: Str = "") {
  state.vaults.put("shop", Private("shop", Vault { sealed }))
}

fn add_snapshot(edit state: State, number: Int, taken_on: Date = first_day) {
  snapshot = Snapshot {
    taken_on,
    received_at: Moment.epoch(),
    file_count: 0,
    tally: Tally { new: 0 },
  }

  state.snapshots.put(("shop", number), Private("shop", snapshot))
}

// Cleo is the client of the project "shop", and Fay is its freelancer.
fn shop() -> State {
  var state = State {}
  add_project(edit state, "shop", "cleo")
  state.seats.insert(("shop", "fay"), :freelancer)
  put_credential(edit state, ".env")
  state
}

// The same with a grant, and then a snapshot and its vault.
fn busy_shop() -> State {
  var state = shop()
  add_grant(edit state, 1)
  add_snapshot(edit state, 1)
  add_vault(edit state)
  state
}

fn is_allowed(user_id: Str, make_edit: fn(edit State)) -> Bool {
  is_allowed_from(shop(), user_id, make_edit)
}

fn is_allowed_from(before: State, user_id: Str, make_edit: fn(edit State)) -> Bool {
  var after = copy before, tx = saved_state.fake_tx(user_id, Moment.epoch())
  make_edit(edit after)
  saved_state.run_rules(before, after, edit tx)
  tx.broken_rule is none
}

test "only its client makes or deletes a project" {
  user = each("cleo", "fay", "sam")
  expect is_allowed(user, state => state.remove_project("shop")) == (user == "cleo")
  expect is_allowed(user, state => add_project(edit state, "blog", "cleo")) == (user == "cleo")
}

fn put_baseline(edit state: State, baseline: Int, project: Str = "shop") {
  state.projects.put(project, Private(project, Project { name: "Shop", baseline }))
}

test "only the client moves the baseline, and only to a later snapshot" {
  (user, baseline) = (each("cleo", "fay", "sam"), each(0, 1, 3, 4))
  var before = shop()
  for number in 1..=3 { add_snapshot(edit before, number) }
  put_baseline(edit before, 2)
  expect is_allowed_from(before, user, state => put_baseline(edit state, baseline))
    == (user == "cleo" and baseline == 3)
}

test "a new project's baseline is 1" {
  baseline = each(0, 1, 2)
  expect is_allowed("cleo", state => {
    add_project(edit state, "blog", "cleo")
    put_baseline(edit state, baseline, "blog")
  }) == (baseline == 1)
}

test "only the client changes the team, though anyone may leave" {
  user = each("cleo", "fay", "sam")
  expect is_allowed(user, state => state.seats.put(("shop", "sam"), :freelancer))
    == (user == "cleo")
  expect is_allowed(user, state => state.seats.remove(("shop", "fay"))) == (user != "sam")
  expect not is_allowed("fay", state => state.seats.put(("shop", "fay"), :client))
}

test "a client has at most 10 projects" {
  expect is_allowed("cleo", state => for i in 0..9 { add_project(edit state, "{i}", "cleo") })
  expect not is_allowed("cleo", state => for i in 0..10 { add_project(edit state, "{i}", "cleo") })
}

test "a team has at most 50 people" {
  added = each(48, 49)
  expect is_allowed(
    "cleo",
    state => for i in 0..added { state.seats.put(("shop", "{i}"), :freelancer) },
  ) == (added == 48)
}

test "only the client says who had access" {
  user = each("cleo", "fay", "sam")
  expect is_allowed(user, state => add_grant(edit state, 1)) == (user == "cleo")
}

test "only its team changes a project's register" {
  (user, is_on_team) = each(("cleo", true), ("fay", true), ("sam", false))
  expect is_allowed(user, state => add_snapshot(edit state, 1)) == is_on_team
  expect is_allowed(user, state => add_vault(edit state)) == is_on_team
  expect is_allowed(user, state => put_credential(edit state, ".env", Stamp {
    number: 2,
    taken_on: first_day,
  })) == is_on_team
}

test "a credential's history lasts as long as its project" {
  expect not is_allowed("cleo", state => put_credential(edit state, "elsewhere"))
  expect not is_allowed("cleo", state => state.credentials.remove(("shop", 1)))
}

test "a stay ends once, and only in a new snapshot" {
  (first, second) =
    (Stamp { number: 1, taken_on: first_day }, Stamp { number: 2, taken_on: second_day })
  var before = busy_shop()
  expect not is_allowed_from(before, "fay", state => put_credential(edit state, ".env", first))
  expect is_allowed_from(before, "fay", state => put_credential(edit state, ".env", second))

  put_credential(edit before, ".env", second)
  other_end: Stamp? = each(none, some(Stamp { ..second, taken_on: first_day }))
  expect not is_allowed_from(before, "fay", state => put_credential(edit state, ".env", other_end))
}

fn dismissed(snapshot: Int, lapsed_in: Int? = none) -> Dismissal {
  Dismissal {
    kind: :harmless,
    sealed_reason: "",
    snapshot,
    by: "fay",
    at: Moment.epoch(),
    lapsed_in,
  }
}

// Each of `files` has the excerpts of one file's copies, with spaces between them.
fn put_copies(edit state: State, files: [Str], dismissal: Dismissal?, id: Int = 1) {
  stays = List.filled_by(files.size, at => Stay {
    path: "{at}.env",
    absent_before: none,
    sightings: files[at].words().map(excerpt => Sighting { line: 1, excerpt }),
  })

  state.credentials.put(("shop", id), Private("shop", Credential {
    reason: :context,
    stays,
    dismissal,
  }))
}

test "a dismissal covers only the copies that were seen" {
  var before = busy_shop()
  put_copies(edit before, ["a b"], dismissed(1))
  for text in ["a a", "a b b", "c", "a b|a", "b a", "b"] {
    files = text.split('|').list()
    expect is_allowed_from(before, "fay", state => put_copies(edit state, files, dismissed(1)))
      == (text == "b a" or text == "b")
    expect is_allowed_from(before, "fay", state => put_copies(edit state, files, dismissed(1, 2)))
  }

  expect not is_allowed_from(
    before,
    "fay",
    state => put_copies(edit state, ["a"], dismissed(1), id: 2),
  )
}

test "a lapsed dismissal can only be made again for the latest snapshot" {
  snapshot = each(1, 2, 3)
  var before = busy_shop()
  add_snapshot(edit before, 2)
  put_copies(edit before, ["a"], dismissed(1, lapsed_in: 2))
  expect is_allowed_from(before, "fay", state => put_copies(edit state, ["a"], dismissed(snapshot)))
    == (snapshot == 2)
}

test "a grant lasts as long as its project, and can only be withdrawn" {
  edited = each(
    Grant { ..bob(), contractor: "Eve" },
    Grant { ..bob(), folder: "web" },
    Grant { ..bob(), from: second_day },
    Grant { ..bob(), until: first_day },
    Grant { ..bob(), snapshots_before: 1 },
    Grant { ..bob(), contractor: "Eve", is_withdrawn: true },
  )
  withdrawn = Grant { ..bob(), is_withdrawn: true }
  var before = busy_shop()
  expect not is_allowed_from(before, "cleo", state => add_grant(edit state, 1, edited))
  expect not is_allowed_from(before, "cleo", state => state.grants.remove(("shop", "1")))
  expect is_allowed_from(before, "cleo", state => add_grant(edit state, 1, withdrawn))

  add_grant(edit before, 1, withdrawn)
  expect not is_allowed_from(before, "cleo", state => add_grant(edit state, 1))
}

test "a new grant says how many snapshots came before it" {
  snapshots_before = each(0, 1, 2)
  grant = Grant { ..bob(), snapshots_before }
  expect is_allowed_from(busy_shop(), "cleo", state => add_grant(edit state, 2, grant))
    == (snapshots_before == 1)
}

test "snapshots and the vault last as long as their project" {
  before = busy_shop()
  expect not is_allowed_from(before, "cleo", state => state.snapshots.remove(("shop", 1)))
  expect not is_allowed_from(before, "cleo", state => add_snapshot(edit state, 1, second_day))
  expect not is_allowed_from(before, "cleo", state => state.vaults.remove("shop"))
  expect is_allowed_from(before, "cleo", state => add_snapshot(edit state, 2))
  expect is_allowed_from(before, "cleo", state => add_vault(edit state, "more values"))
  expect is_allowed_from(before, "cleo", state => state.remove_project("shop"))
}

test "deleting a project deletes its whole record" {
  var state = busy_shop()
  state.remove_project("shop")
  State { projects, seats, grants, vaults, snapshots, credentials } = state
  expect projects.size() + seats.size() + grants.size() == 0
  expect vaults.size() + snapshots.size() + credentials.size() == 0
}

test "a project has at most 1,000 grants and 5,000 snapshots" {
  over = each(0, 1)
  expect is_allowed("cleo", state => for i in 0..1_000 + over { add_grant(edit state, i) })
    == (over == 0)
  expect is_allowed("cleo", state => add_snapshot(edit state, 5_000 + over)) == (over == 0)
}

test "a project goes with its client's account, and not with a freelancer's" {
  (user, left) = each(("cleo", 0), ("fay", 1))
  var state = shop(), tx = saved_state.fake_tx(user, Moment.epoch())
  state.remove_member(edit tx, user)
  expect state.projects.size() == left and state.seats.size() == left
  expect state.credentials.size() == left
}
