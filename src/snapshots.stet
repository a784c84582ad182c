// The routes for snapshots. Each is all of a project's files, which are scanned and not kept.
import error
import json { Json }
import time { Date }
import server/http { Created, Reply, Request, Response, SignedIn }
import server/private_rows { Private }
import server/verbs { Verbs }
import ./access { Viewer }
import ./credential { Credential, Stamp, gains_no_copy, keeps_stays }
import ./paths { Subfolder }
import ./scanning/copy_rule { holds_copy }
import ./scanning/scan { File, Scan }
import ./state { database, Project, Snapshot, State, Tally }
import ./vault

pub fn add_routes(edit router: http.Router<Text>) {
  router.read("GET /projects/:project/snapshots", list)
  router.with(http.Options { max_body: 4 << 20, cpu: 5s, sensitive: true }, group => {
    group.write("POST /projects/:project/snapshots", submit)
  })

  router.write("PUT /projects/:project/baseline", move_baseline)
}

data SnapshotView is Json {
  number: Int,
  taken_on: Date,
  received_at: Moment,
  files: Int,
  skipped: Int,
  credentials: Tally,
}

data SnapshotList is Json { snapshots: List<SnapshotView>, baseline: Int }

fn view(number: Int, snapshot: Snapshot) -> SnapshotView {
  Snapshot { taken_on, received_at, file_count, tally, skipped_count } = snapshot
  SnapshotView {
    number,
    taken_on,
    received_at,
    files: file_count,
    skipped: skipped_count,
    credentials: tally,
  }
}

fn list(caller: SignedIn<Text>, request: Request, project: Str) -> SnapshotList {
  database.read(request, state => {
    viewer = access.viewer_for(state, caller, project)
    rows = state.snapshots.all().under(project)
    SnapshotList {
      snapshots: rows.map(row => view(row.key().1, viewer.open(row.value()))),
      baseline: baseline_of(state, viewer),
    }
  })
}

pub fn baseline_of(state: State, viewer: Viewer) -> Int {
  viewer.open(error.found(state.projects.get(viewer.project()))).baseline
}

data Baseline is Json { snapshot: Int }

// This is for a project whose first snapshots lacked some of its files.
fn move_baseline(caller: SignedIn<Text>, request: Request, project: Str, to: Baseline) -> Response {
  database.write(request, caller, (state, tx) => {
    viewer = access.writer_for(state, tx, project)
    viewer.require_client()
    if not (1 <= to.snapshot <= state.snapshots.count_under(project)) {
      fail error.bad_request("No snapshot has that number.")
    }

    saved = viewer.open(error.found(state.projects.get(project)))
    if to.snapshot < saved.baseline {
      fail error.conflict("The baseline only moves forward.", code: "out_of_order")
    }

    state.projects.put(project, Private(project, Project { ..saved, baseline: to.snapshot }))
    http.json_of(200, to)
  })
}

type Skip = List<Subfolder> where it.size <= 50, "must have at most 50 folders"

data NewSnapshot is Json { files: List<File>, taken_on: Date?, skip: Skip? }

fn NewSnapshot.folders_to_skip(self) -> [Text] { @skip else [] }

fn submit(caller: SignedIn<Text>, request: Request, project: Str, new: NewSnapshot) -> Response {
  earlier = database.state()
  known = vault.open(earlier, access.viewer_for(earlier, caller, project))
  count = earlier.snapshots.count_under(project)

  if Set.of(new.files.map(file => copy file.path)).size < new.files.size {
    fail error.bad_request("Two files have the same path.")
  }

  found = request.compute(() => scan.run(known, new.files, new.folders_to_skip()))
  prove found.adds_only_outside(new.files, new.folders_to_skip())
  new_vault = if found.new_reasons.is_empty() {
    none
  } else {
    some(vault.seal(project, found.secrets))
  }

  database.write(request, caller, (state, tx) => {
    viewer = access.writer_for(state, tx, project)

    // The scan didn't look for any values that a snapshot has added since.
    if state.snapshots.count_under(project) != count {
      fail error.conflict("Another snapshot came first. Send this one again.", code: "overtaken")
    }

    if new_vault is some(sealed) { state.vaults.put(project, Private(project, sealed)) }
    prove found.adds_only_outside(new.files, new.folders_to_skip())
    Created(save(edit state, viewer, new, found, tx.now)).respond()
  })
}

fn save(
  edit state: State,
  viewer: Viewer,
  new: NewSnapshot,
  found: Scan,
  now: Moment,
) -> SnapshotView {
  proved require found.is_of(new.files)
  proved require found.adds_only_outside(new.files, new.folders_to_skip())

  // Each credential gets the copies of its own value, from the files that were sent.
  claim every key: (Text, Int) {
    if succeeds
        and key.0 == viewer.project()
        and found.secrets.all().get(key.1 - 1) is some(value) {
      state.credential(key) is some(credential) and follows(credential, value, new.files)
    }
  }

  // No credential is left closed while one of those files holds its value.
  claim every key: (Text, Int) {
    if succeeds
        and key.0 == viewer.project()
        and found.secrets.all().get(key.1 - 1) is some(value)
        and state.credential(key) is some(credential)
        and credential.is_closed() {
      every file in new.files { not holds_copy(file.content, value) }
    }
  }

  // No credential is left dismissed if the scan found a copy that it didn't have.
  claim every key: (Text, Int) {
    if succeeds
        and key.0 == viewer.project()
        and found.copies.get(key.1 - 1) is some(copies)
        and state.credential(key)?.status() == :dismissed {
      (old state).credential(key) is some(earlier)
        and earlier.is_set_aside()
        and earlier.already_has(copies)
    }
  }

  // A credential is added only for a value that's picked out outside the skipped folders.
  claim every key: (Text, Int) {
    if succeeds and (old state).credential(key) is none and state.credential(key) is not none {
      found.secrets.all().get(key.1 - 1) is some(value)
        and scan.is_picked_outside(value, new.files, new.folders_to_skip())
    }
  }

  project = viewer.project()
  count = state.snapshots.count_under(project)
  previous = state.snapshots.get((project, count))
    .map(row => Stamp { number: count, taken_on: viewer.open(row).taken_on })
  stamp = Stamp { number: count + 1, taken_on: new.taken_on else time.date(now) }
  check_date(stamp.taken_on, previous, time.date(now))

  tally = update_credentials(edit state, viewer, found, stamp, previous)
  snapshot = Snapshot {
    taken_on: stamp.taken_on,
    received_at: now,
    file_count: new.files.size,
    tally,
    skipped_count: found.skipped_count,
  }

  state.snapshots.insert((project, stamp.number), Private(project, snapshot))
  view(stamp.number, snapshot)
}

// The credential is on record in each file that holds its value, and in none that lacks it.
spec fn follows(credential: Credential, value: [u8], files: [File]) -> Bool {
  (every file in files {
    if holds_copy(file.content, value) {
      any stay in credential.stays { stay.path == file.path and stay.gone_in is none }
    }
  })
    and every stay in credential.stays {
      if stay.gone_in is none {
        any file in files {
          file.path == stay.path and file.content.bytes.contains(value)
        }
      }
    }
}

fn check_date(taken_on: Date, previous: Stamp?, today: Date) {
  if taken_on > today {
    fail error.bad_request("taken_on can't be after today, in UTC.")
  }

  if previous is some(latest) and taken_on < latest.taken_on {
    fail error.conflict("That's older than the latest snapshot.", code: "out_of_order")
  }
}

// A credential's number is one more than its value's index in the project's `Secrets`.
fn update_credentials(
  edit state: State,
  viewer: Viewer,
  found: Scan,
  stamp: Stamp,
  previous: Stamp?,
) -> Tally {
  claim every key: (Text, Int) {
    if succeeds and key.0 == viewer.project() and found.copies.get(key.1 - 1) is some(copies) {
      state.credential(key) is some(credential) and credential.is_in_just(copies)
    }
  }

  claim every key: (Text, Int) {
    if succeeds and (old state).credential(key) is none and state.credential(key) is not none {
      found.copies.size - found.new_reasons.size < key.1 <= found.copies.size and key.1 >= 1
    }
  }

  claim every key: (Text, Int) {
    if succeeds
        and key.0 == viewer.project()
        and found.copies.get(key.1 - 1) is some(copies)
        and state.credential(key)?.is_set_aside() == true {
      (old state).credential(key) is some(earlier)
        and earlier.is_set_aside()
        and earlier.already_has(copies)
    }
  }

  project = viewer.project()
  old_count = found.copies.size - found.new_reasons.size
  var tally = Tally { new: found.new_reasons.size }, copies_on_record = 0
  for index, copies in found.copies {
    invariant every key: (Text, Int) {
      if key.0 != project or not (1 <= key.1 <= index) {
        identical(state.credentials.row(key), (old state).credentials.row(key))
      }
    }

    invariant every key: (Text, Int) {
      if (old state).credential(key) is some(earlier) {
        state.credential(key) is some(later) and keeps_stays(earlier.stays, later.stays, stamp)
      }
    }

    invariant every key: (Text, Int) {
      if key.0 == project and 1 <= key.1 <= index {
        state.credential(key) is some(done) and done.is_in_just(found.copies[key.1 - 1])
      }
    }

    invariant every key: (Text, Int) {
      if key.0 == project
          and 1 <= key.1 <= index
          and state.credential(key) is some(done)
          and done.is_set_aside() {
        (old state).credential(key) is some(earlier)
          and done.dismissal == earlier.dismissal
          and earlier.already_has(found.copies[key.1 - 1])
          and gains_no_copy(earlier.stays, done.stays)
      }
    }

    saved = state.credentials.get((project, index + 1)).map(row => viewer.open(row))
    var credential = saved else Credential { reason: found.new_reasons[index - old_count] }
    credential.observe(copies, stamp, previous)
    tally.count(credential.presence())
    if credential.dismissal?.lapsed_in == stamp.number { tally.lapsed += 1 }
    copies_on_record += credential.stays.sum(stay => stay.sightings.size)
    if saved != credential {
      state.credentials.put((project, index + 1), Private(project, credential))
    }
  }

  if copies_on_record > scan.max_copies { fail scan.too_many() }
  tally
}
