// Compares the whole server with a plain model. The model keeps every snapshot and works each
// answer out afresh from NOTES.md's rules. It shares no code with the server.
import json { Json }
import server/scenarios { TestClient, kill, start }
import ./scenes { let_read, mark, send, set_baseline, set_up_team, with_server }

// These begin alike, but none counts as a copy inside another.
const values: List<Text> = ["tulip7", "tulip77", "tulip777x"]
const files: List<Text> = ["web/.env", "web/old/.env", "webhooks/run.sh"]
const contractors: List<Text> = ["Bob", "Eve", "Ian"]
const steps: List<Text> = ["issue", "deploy", "revoke"]

// Each folder, with the files that are in it.
const folders: List<(Text, List<Int>)> = [(".", [0, 1, 2]), ("web", [0, 1]), ("web/old", [1])]

type Pick = Int where 0 <= it < 3
type Day = Int where 0 <= it <= 8
type SnapshotNumber = Int where 1 <= it <= 4

// A line of a file. If it isn't named, nothing there marks its value as a secret.
data Line { file: Pick, value: Pick, is_named: Bool }
type Lines = List<Line> where it.size <= 6
data Access { contractor: Pick, folder: Pick, first: Day, more_days: Pick }

type Action =
  | submit(lines: Lines, days_later: Pick)
  | grant(Access)
  | withdraw(Pick)
  | confirm(credential: Pick, step: Pick, done: Bool)
  | move_baseline(SnapshotNumber)
  | crash

type Actions = List<Action> where 6 <= it.size <= 16

// `held` has a file and a value for each copy of a value that had been recognized by then.
data Taken { day: Int, held: List<(Int, Int)> }
data Recorded { id: Text, access: Access, snapshots_before: Int, is_withdrawn: Bool = false }
data Tracked { value: Int, done: [Bool; 3] = [false; 3], has_returned: Bool = false }

data Model {
  snapshots: List<Taken> = [],
  grants: List<Recorded> = [],
  tracked: List<Tracked> = [],
  baseline: Int = 1,
}

data Row {
  id: Int,
  status: Text,
  presence: Text,
  revoked: Bool,
  contractor_count: Int,
  file_count: Int,
}

data Register is Json { credentials: List<Row> }
data Exposure { id: Text }
data Removal { path: Text, done: Bool }
data Checklist { remove_from: List<Removal> }
data Detail is Json { exposed_to: List<Exposure>, checklist: Checklist }

fn date(day: Int) -> Text {
  "2026-{(day / 28 + 1).zero_pad(2)}-{(day % 28 + 1).zero_pad(2)}"
}

fn Model.had(self, snapshot: Int, file: Int, value: Int) -> Bool {
  @snapshots.get(snapshot) is some(taken) and taken.held.has((file, value))
}

fn Model.is_in(self, file: Int, value: Int) -> Bool { @had(@snapshots.size - 1, file, value) }

fn Model.is_present(self, value: Int) -> Bool { [0, 1, 2].any(file => @is_in(file, value)) }

fn Model.files_of(self, value: Int) -> List<Int> {
  [0, 1, 2].filter(file => @snapshots.any(taken => taken.held.has((file, value))))
}

fn Model.submit(edit self, lines: [Line], day: Int) {
  for at in 0..@tracked.size {
    value = @tracked[at].value
    if not @is_present(value) and lines.any(line => line.value == value) {
      @tracked[at] = Tracked { value, has_returned: true }
    }
  }

  for line in lines.sorted_by(line => line.file) {
    if line.is_named and not @tracked.any(known => known.value == line.value) {
      @tracked.push(Tracked { value: line.value })
    }
  }

  counted = lines.filter(line => @tracked.any(known => known.value == line.value))
  @snapshots.push(Taken { day, held: counted.map(line => (Int(line.file), Int(line.value))) })
}

// Whether the value is taken to have been in the file at the time of a snapshot. If one up to the
// baseline has it there, it had always been there.
fn Model.was_in(self, snapshot: Int, file: Int, value: Int) -> Bool {
  @had(snapshot, file, value) or any later in snapshot..@baseline { @had(later, file, value) }
}

// Between two snapshots, a value may have been in a file if it was there at either of them.
fn Model.could_see(self, grant: Recorded, value: Int) -> Bool {
  Access { folder, first, more_days, .. } = grant.access
  for gap in 0..=@snapshots.size {
    had_left = @snapshots.get(gap - 1) is some(earlier) and first + more_days < earlier.day
    came_later = gap < grant.snapshots_before and @snapshots[gap].day < first
    was_there =
      folders[folder].1.any(file => @had(gap - 1, file, value) or @was_in(gap, file, value))
    if was_there and not had_left and not came_later { return not grant.is_withdrawn }
  }

  false
}

fn Model.row(self, at: Int) -> Row {
  Tracked { value, done, has_returned } = @tracked[at]
  [_, is_deployed, revoked] = done
  was_removed = any n in 1..@snapshots.size {
    [0, 1, 2].any(file => @had(n - 1, file, value) and not @had(n, file, value))
  }

  presence = if not @is_present(value) {
    "absent"
  } else if has_returned {
    "returned"
  } else if is_deployed or revoked or was_removed {
    "leftover"
  } else {
    "present"
  }

  exposing = @grants.filter(grant => @could_see(grant, value))
  Row {
    id: at + 1,
    status: if revoked and not @is_present(value) { "closed" } else { "open" },
    presence,
    revoked,
    contractor_count: Set.of(exposing.map(grant => grant.access.contractor)).size,
    file_count: @files_of(value).size,
  }
}

fn Model.act(edit self, action: Action, client: TestClient, project: Str) {
  match action {
    :submit(lines, days_later) => {
      day = (@snapshots.last()?.day else 2) + days_later
      var contents = List.filled(files.size, Text())
      for line in lines {
        contents[line.file].add(
          "{if line.is_named { "PW=" } else { "login " }}{values[line.value]}\n"
        )
      }

      sent = List.filled_by(files.size, at => (files[at][..], contents[at][..]))
      expect send(client, project, sent, date(day)).status() == 201
      @submit(lines, day)
    }
    :grant(access) => {
      Access { contractor, folder, first, more_days } = access
      (from, until) = (date(first), date(first + more_days))
      reply = let_read(client, project, contractors[contractor], folders[folder].0, from, until)
      @grants.push(Recorded { id: reply.text_at("id"), access, snapshots_before: @snapshots.size })
    }
    :withdraw(at) => if edit @grants.get(at) is some(grant) {
      expect client.delete("{project}/grants/{grant.id}").status() == 204
      grant.is_withdrawn = true
    }
    :confirm(at, step, done) => {
      reply = mark(client, "{project}/credentials/{at + 1}", steps[step], done)
      expect reply.status() == if at < @tracked.size { 200 } else { 404 }
      if at < @tracked.size { @tracked[at].done[step] = done }
    }
    :move_baseline(number) => {
      status = if number > @snapshots.size { 400 } else if number < @baseline { 409 } else { 200 }
      expect set_baseline(client, project, number).status() == status
      if status == 200 { @baseline = number }
    }
    :crash => {
      kill()
      start([])
    }
  }
}

fn Model.expect_shown(self, client: TestClient, project: Str) {
  // Each sort is stable, so the last one counts most.
  var ranked = List.filled_by(@tracked.size, at => @row(at))
  ranked.sort_by(row => -row.file_count)
  ranked.sort_by(row => -row.contractor_count)
  ranked.sort_by(row => row.status == "closed")
  expect json.decode<Register>(client.get("{project}/credentials").body).credentials == ranked

  for at, Tracked { value, .. } in @tracked {
    shown = json.decode<Detail>(client.get("{project}/credentials/{at + 1}").body)
    expect shown.exposed_to.map(grant => copy grant.id)
      == @grants.filter(grant => @could_see(grant, value)).map(grant => copy grant.id)
    expect shown.checklist.remove_from.sorted_by(removal => copy removal.path)
      == @files_of(value).map(file => Removal { path: files[file], done: not @is_in(file, value) })
  }
}

test "the register agrees with a plain model after each action" (actions: Actions) with scenarios {
  set_time_limit(120s)
  with_server(() => {
    (cleo, fay, project) = set_up_team()
    var model = Model {}
    for action in actions {
      model.act(action, cleo, project)
      model.expect_shown(fay, project)
    }
  })
}
