// Compares the whole server with a plain model. The model keeps every snapshot and works each
// answer out afresh from the rules in README.md and NOTES.md. It shares no code with the server.
import json { Json }
import server/scenarios { TestClient, kill, start }
import ./scenes { dismiss, let_read, mark, send, set_baseline, set_up_team, with_server }

// These begin alike, but none counts as a copy inside another.
const values: List<Text> = ["tulip7", "tulip77", "tulip777x"]
const files: List<Text> = ["web/.env", "web/old/.env", "webhooks/run.sh"]
const contractors: List<Text> = ["Bob", "Eve", "Ian"]
const steps: List<Text> = ["issue", "deploy", "revoke"]
const statuses: List<Text> = ["open", "dismissed", "closed"]

// Each folder, with the files that are in it.
const folders: List<(Text, List<Int>)> = [(".", [0, 1, 2]), ("web", [0, 1]), ("web/old", [1])]

// The same for the folders that a snapshot may skip.
const skippable: List<(Text, List<Int>)> = [("web", [0, 1]), ("web/old", [1]), ("webhooks", [2])]

type Pick = Int where 0 <= it < 3
type Day = Int where 0 <= it <= 8
type SnapshotNumber = Int where 1 <= it <= 4

// A line of a file. If it isn't named, nothing there marks its value as a secret.
data Line { file: Pick, value: Pick, is_named: Bool }
type Lines = List<Line> where it.size <= 6
data Access { contractor: Pick, folder: Pick, first: Day, more_days: Pick }

type Action =
  | submit(lines: Lines, days_later: Pick)
  | resubmit(dropped: Pick, added: Line?)  // The last snapshot, with few changes or none.
  | submit_skipping(lines: Lines, folder: Pick, another: Pick)
  | grant(Access)
  | withdraw(Pick)
  | confirm(credential: Pick, step: Pick, done: Bool)
  | move_baseline(SnapshotNumber)
  | dismiss(credential: Pick, is_coincidence: Bool)
  | dismiss_all(is_stale: Bool)
  | remove_dismissal(Pick)
  | crash

type Actions = List<Action> where 6 <= it.size <= 16

// `held` has a file and a value for each copy of a value that had been recognized by then.
data Taken { day: Int, held: List<(Int, Int)>, lines: List<Line> }
data Recorded { id: Text, access: Access, snapshots_before: Int, is_withdrawn: Bool = false }
data Dismissal { kind: Text, snapshot: Int, lapsed_in: Int? = none }

data Tracked {
  value: Int,
  done: [Bool; 3] = [false; 3],
  has_returned: Bool = false,
  dismissed: Dismissal? = none,
}

data Model {
  snapshots: List<Taken> = [],
  grants: List<Recorded> = [],
  tracked: List<Tracked> = [],
  baseline: Int = 1,
}

data Row {
  id: Int,
  status: Text,
  presence: Text,
  revoked: Bool,
  contractor_count: Int,
  file_count: Int,
}

data Register is Json { credentials: List<Row> }
data Exposure { id: Text }
data Removal { path: Text, done: Bool }
data Checklist { remove_from: List<Removal> }
data Detail is Json { exposed_to: List<Exposure>, checklist: Checklist, dismissal: Dismissal? }

fn date(day: Int) -> Text {
  "2026-{(day / 28 + 1).zero_pad(2)}-{(day % 28 + 1).zero_pad(2)}"
}

fn Model.had(self, snapshot: Int, file: Int, value: Int) -> Bool {
  @snapshots.get(snapshot) is some(taken) and taken.held.has((file, value))
}

fn Model.is_in(self, file: Int, value: Int) -> Bool { @had(@snapshots.size - 1, file, value) }

fn Model.is_present(self, value: Int) -> Bool { [0, 1, 2].any(file => @is_in(file, value)) }

fn Model.files_of(self, value: Int) -> List<Int> {
  [0, 1, 2].filter(file => @snapshots.any(taken => taken.held.has((file, value))))
}

fn Model.submit(edit self, lines: [Line], day: Int, skipped_files: Set<Int>) {
  for at in 0..@tracked.size {
    value = @tracked[at].value
    if not @is_present(value) and lines.any(line => line.value == value) {
      @tracked[at] = Tracked { value, has_returned: true, dismissed: @tracked[at].dismissed }
    }
  }

  for line in lines.sorted_by(line => line.file) {
    if skipped_files.has(line.file) { continue }
    if line.is_named and not @tracked.any(known => known.value == line.value) {
      @tracked.push(Tracked { value: line.value })
    }
  }

  counted = lines.filter(line => @tracked.any(known => known.value == line.value))
  @snapshots.push(Taken {
    day,
    held: counted.map(line => (Int(line.file), Int(line.value))),
    lines,
  })
}

// Whether the value is taken to have been in the file at the time of a snapshot. If one up to the
// baseline has it there, it had always been there.
fn Model.was_in(self, snapshot: Int, file: Int, value: Int) -> Bool {
  @had(snapshot, file, value) or any later in snapshot..@baseline { @had(later, file, value) }
}

// Between two snapshots, a value may have been in a file if it was there at either of them.
fn Model.could_see(self, grant: Recorded, value: Int) -> Bool {
  Access { folder, first, more_days, .. } = grant.access
  for gap in 0..=@snapshots.size {
    had_left = @snapshots.get(gap - 1) is some(earlier) and first + more_days < earlier.day
    came_later = gap < grant.snapshots_before and @snapshots[gap].day < first
    was_there =
      folders[folder].1.any(file => @had(gap - 1, file, value) or @was_in(gap, file, value))
    if was_there and not had_left and not came_later { return not grant.is_withdrawn }
  }

  false
}

// Two lines that are equal are copies of one value, in one file, with one excerpt.
fn Model.dismissal(self, at: Int) -> Dismissal? {
  dismissed = try @tracked[at].dismissed
  for next in dismissed.snapshot..@snapshots.size {
    (earlier, later) = (@snapshots[next - 1].lines, @snapshots[next].lines)
    for line in later.filter(it => it.value == @tracked[at].value) {
      if later.count(it => it == line) > earlier.count(it => it == line) {
        return Dismissal { ..dismissed, lapsed_in: next + 1 }
      }
    }
  }

  dismissed
}

fn Model.status(self, at: Int) -> Text {
  if @tracked[at].done[2] and not @is_present(@tracked[at].value) { return "closed" }
  if @dismissal(at) is some(Dismissal { lapsed_in: none, .. }) { "dismissed" } else { "open" }
}

fn Model.row(self, at: Int) -> Row {
  Tracked { value, done, has_returned, .. } = @tracked[at]
  [_, is_deployed, revoked] = done
  was_removed = any n in 1..@snapshots.size {
    [0, 1, 2].any(file => @had(n - 1, file, value) and not @had(n, file, value))
  }

  presence = if not @is_present(value) {
    "absent"
  } else if has_returned {
    "returned"
  } else if is_deployed or revoked or was_removed {
    "leftover"
  } else {
    "present"
  }

  exposing = @grants.filter(grant => @could_see(grant, value))
  Row {
    id: at + 1,
    status: @status(at),
    presence,
    revoked,
    contractor_count: Set.of(exposing.map(grant => grant.access.contractor)).size,
    file_count: @files_of(value).size,
  }
}

fn Model.send(
  edit self,
  lines: [Line],
  days_later: Int,
  client: TestClient,
  project: Str,
  skip: [Pick] = [],
) {
  day = (@snapshots.last()?.day else 2) + days_later
  var contents = List.filled(files.size, Text())
  for line in lines {
    contents[line.file].add("{if line.is_named { "PW=" } else { "login " }}{values[line.value]}\n")
  }

  sent = List.filled_by(files.size, at => (files[at][..], contents[at][..]))
  reply = send(client, project, sent, date(day), skip.map(at => copy skippable[at].0))
  skipped_files = Set.of(skip.flat_map(at => copy skippable[at].1))
  expect reply.status() == 201 and reply.int_at("skipped") == skipped_files.size
  @submit(lines, day, skipped_files)
}

fn Model.dismiss(edit self, at: Int, kind: Str, snapshot: Int, client: TestClient, project: Str) {
  status = if at >= @tracked.size {
    404
  } else if @status(at) == "closed"
      or snapshot != @snapshots.size
      or (kind == "coincidence" and not @tracked[at].done[2]) {
    409
  } else {
    200
  }

  expect dismiss(client, "{project}/credentials/{at + 1}", snapshot, kind).status() == status
  if status == 200 { @tracked[at].dismissed = Dismissal { kind, snapshot } }
}

fn Model.act(edit self, action: Action, client: TestClient, project: Str) {
  match action {
    :submit(lines, days_later) => @send(lines, days_later, client, project)
    :resubmit(dropped, added) => {
      var lines = (@snapshots.last()?.lines else []).reversed()
      lines.truncate(max(lines.size - dropped, 0))
      if added is some(line) { lines.push(line) }
      @send(lines, 0, client, project)
    }
    :submit_skipping(lines, folder, another) => @send(lines, 1, client, project, [folder, another])
    :grant(access) => {
      Access { contractor, folder, first, more_days } = access
      (from, until) = (date(first), date(first + more_days))
      reply = let_read(client, project, contractors[contractor], folders[folder].0, from, until)
      @grants.push(Recorded { id: reply.text_at("id"), access, snapshots_before: @snapshots.size })
    }
    :withdraw(at) => if edit @grants.get(at) is some(grant) {
      expect client.delete("{project}/grants/{grant.id}").status() == 204
      grant.is_withdrawn = true
    }
    :confirm(at, step, done) => {
      reply = mark(client, "{project}/credentials/{at + 1}", steps[step], done)
      expect reply.status() == if at < @tracked.size { 200 } else { 404 }
      if edit @tracked.get(at) is some(tracked) {
        is_taken_back = steps[step] == "revoke" and tracked.done[step] and not done
        if is_taken_back and tracked.dismissed?.kind == "coincidence" { tracked.dismissed = none }
        tracked.done[step] = done
      }
    }
    :dismiss(at, is_coincidence) => @dismiss(
      at,
      if is_coincidence { "coincidence" } else { "harmless" },
      @snapshots.size,
      client,
      project,
    )
    :dismiss_all(is_stale) => for at in 0..@tracked.size {
      kind = if @tracked[at].done[2] { "coincidence" } else { "harmless" }
      @dismiss(at, kind, @snapshots.size - Int(is_stale), client, project)
    }
    :remove_dismissal(at) => {
      reply = client.delete("{project}/credentials/{at + 1}/dismissal")
      expect reply.status() == if at < @tracked.size { 204 } else { 404 }
      if at < @tracked.size { @tracked[at].dismissed = none }
    }
    :move_baseline(number) => {
      status = if number > @snapshots.size { 400 } else if number < @baseline { 409 } else { 200 }
      expect set_baseline(client, project, number).status() == status
      if status == 200 { @baseline = number }
    }
    :crash => {
      kill()
      start([])
    }
  }
}

fn Model.expect_shown(self, client: TestClient, project: Str) {
  // Each sort is stable, so the last one counts most.
  var ranked = List.filled_by(@tracked.size, at => @row(at))
  ranked.sort_by(row => -row.file_count)
  ranked.sort_by(row => -row.contractor_count)
  ranked.sort_by(row => statuses.find(row.status) else panic("it has a status"))
  expect json.decode<Register>(client.get("{project}/credentials").body).credentials == ranked

  for at, Tracked { value, .. } in @tracked {
    shown = json.decode<Detail>(client.get("{project}/credentials/{at + 1}").body)
    expect shown.dismissal == @dismissal(at)
    expect shown.exposed_to.map(grant => copy grant.id)
      == @grants.filter(grant => @could_see(grant, value)).map(grant => copy grant.id)
    expect shown.checklist.remove_from.sorted_by(removal => copy removal.path)
      == @files_of(value).map(file => Removal { path: files[file], done: not @is_in(file, value) })
  }
}

fn expect_agreement(actions: [Action]) {
  with_server(() => {
    (cleo, fay, project) = set_up_team()
    var model = Model {}
    for action in actions {
      model.act(action, cleo, project)
      model.expect_shown(fay, project)
    }
  })
}

test "the register agrees with a plain model after each action" (actions: Actions) with scenarios {
  set_time_limit(120s)
  expect_agreement(actions)
}

// Few drawn runs get as far as a dismissal and then a snapshot, so these begin with both kinds.
test "it agrees too from a project whose credentials are all dismissed" (actions: Actions)
    with scenarios {
  set_time_limit(120s)
  lines: Lines = [
    Line { file: 0, value: 0, is_named: true },
    Line { file: 0, value: 0, is_named: false },
    Line { file: 0, value: 1, is_named: true },
    Line { file: 0, value: 1, is_named: true },
    Line { file: 1, value: 2, is_named: true },
  ]
  opening: List<Action> = [:submit(lines, 0), :confirm(0, 2, true), :dismiss_all(false)]
  expect_agreement(opening + actions)
}
