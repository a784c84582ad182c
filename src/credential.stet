// One credential's history and replacement checklist. Its value isn't here, but in `Secrets`.
import json { Json }
import time { Date }
import ./dismissal { Dismissal, Kind, covers, has_new_copy }
import ./scanning/detect { Reason }
import ./scanning/scan { Copies, Sighting }

// Names a snapshot. They're numbered from 1, in the order they were taken.
pub data Stamp { number: Int, taken_on: Date }

// A run of snapshots in which one file held the value. The value arrived at some time after the
// snapshot `absent_before`, and left at some time before `gone_in`.
pub data Stay {
  path: Text,
  absent_before: Stamp?,      // None if it was there in the first snapshot.
  gone_in: Stamp? = none,     // None if it's there in the latest.
  sightings: List<Sighting>,  // As they were when it was last seen.
}

pub fn Stay.is_current(self) -> Bool { @gone_in is none }

pub type Step = issue | deploy | revoke
pub Step is Json

pub data Confirmation { by: Text, at: Moment }

// The steps that a person confirms. Only a snapshot can show that the copies were removed.
pub data Checklist {
  issue: Confirmation? = none,
  deploy: Confirmation? = none,
  revoke: Confirmation? = none,
}

pub fn Checklist.get(self, step: Step) -> Confirmation? {
  match step {
    :issue => @issue
    :deploy => @deploy
    :revoke => @revoke
  }
}

pub fn Checklist.set(edit self, step: Step, take confirmation: Confirmation?) {
  claim every other: Step {
    @get(other) == if other == step { old confirmation } else { (old self).get(other) }
  }

  claim if step is not :revoke { @revoke == old @revoke }

  match step {
    :issue => @issue = confirmation
    :deploy => @deploy = confirmation
    :revoke => @revoke = confirmation
  }
}

pub data Credential {
  reason: Reason,
  stays: List<Stay> = [],
  checklist: Checklist = Checklist {},
  returned_in: Stamp? = none,  // The last snapshot to have it after one that didn't.
  dismissal: Dismissal? = none,
}

pub fn Credential.is_present(self) -> Bool { @stays.any(stay => stay.is_current()) }

// This is never stored, so it can't be out of date.
pub fn Credential.is_closed(self) -> Bool {
  claim result
    == (@checklist.revoke is not none and every stay in @stays { stay.gone_in is not none })

  @checklist.revoke is not none and not @is_present()
}

// Whether it has a dismissal that hasn't lapsed. It may be closed all the same.
pub fn Credential.is_set_aside(self) -> Bool {
  @dismissal is some(dismissal) and dismissal.lapsed_in is none
}

// The list shows them in this order.
pub type Status = open | dismissed | closed

pub fn Credential.status(self) -> Status {
  claim (result is :closed) == @is_closed()
  claim (result is :dismissed)
    == (not @is_closed() and @dismissal is some(Dismissal { lapsed_in: none, .. }))

  if @is_closed() { :closed } else if @is_set_aside() { :dismissed } else { :open }
}

// A coincidence was a real secret, so it needs its revocation.
pub fn Credential.may_be_dismissed_as(self, kind: Kind) -> Bool {
  kind is not :coincidence or @checklist.revoke is not none
}

// Confirms a step, or with none takes its confirmation back. A dismissal that needed it goes too.
pub fn Credential.mark(edit self, step: Step, take confirmation: Confirmation?) {
  had_grounds = @has_grounds_for_dismissal()
  @checklist.set(step, confirmation)
  if had_grounds and not @has_grounds_for_dismissal() { @dismissal = none }
}

fn Credential.has_grounds_for_dismissal(self) -> Bool {
  @dismissal is some(dismissal) and @may_be_dismissed_as(dismissal.kind)
}

// A leftover is still in a file, though it's been replaced, revoked or removed from another.
pub type Presence = present | leftover | returned | absent

pub fn Credential.presence(self) -> Presence {
  if not @is_present() { return :absent }
  if @returned_in is not none { return :returned }
  is_retired = @checklist.deploy is not none or @checklist.revoke is not none
  if is_retired or @stays.any(stay => not stay.is_current()) { :leftover } else { :present }
}

// The files that hold it, or ever did.
pub fn Credential.files(self) -> Set<Text> {
  claim every path: Text {
    result.has(path) == any stay in @stays { stay.path == path }
  }

  Set.of(@stays.map(stay => copy stay.path))
}

// Every earlier stay is still on record, and has changed only if this snapshot ended it.
pub spec fn keeps_stays(earlier: [Stay], later: [Stay], snapshot: Stamp) -> Bool {
  earlier.size <= later.size and every i in 0..earlier.size {
    later[i].path == earlier[i].path
      and later[i].absent_before == earlier[i].absent_before
      and (later[i].gone_in == earlier[i].gone_in
        or (earlier[i].gone_in is none and later[i].gone_in == snapshot))
  }
}

// Its current stays are in just the files that have these copies.
pub spec fn Credential.is_in_just(self, copies: Copies) -> Bool {
  (every path, _ in copies {
    any stay in @stays { stay.path == path and stay.gone_in is none }
  })
    and every stay in @stays {
      if stay.gone_in is none { copies.has(stay.path) }
    }
}

// Each of these files holds the value already, in at least as many copies with each excerpt.
pub spec fn Credential.already_has(self, copies: Copies) -> Bool {
  every path, sightings in copies {
    (any stay in @stays { stay.path == path and stay.gone_in is none }) and every stay in @stays {
      if stay.path == path and stay.gone_in is none { covers(stay.sightings, sightings) }
    }
  }
}

fn Credential.would_gain_copy(self, copies: Copies) -> Bool {
  claim result == not @already_has(copies)

  var continuing = Set<Text>()
  for at, stay in @stays {
    invariant every done in @stays[..at] {
      if done.gone_in is none and copies.has(done.path) { continuing.has(done.path) }
    }

    if stay.is_current() and copies.get(stay.path) is some(sightings) {
      if has_new_copy(stay.sightings, sightings) { return true }
      continuing.add(stay.path)
    }
  }

  copies.any((path, _) => not continuing.has(path))
}

// A dismissal lapses in the first snapshot that brings a new copy, and is otherwise left as it is.
pub spec fn Credential.dismissal_after(self, copies: Copies, snapshot: Stamp) -> Dismissal? {
  dismissal = try @dismissal
  if dismissal.lapsed_in is not none or @already_has(copies) { return dismissal }
  Dismissal { ..dismissal, lapsed_in: snapshot.number }
}

pub spec fn gains_no_copy(earlier: [Stay], later: [Stay]) -> Bool {
  later.size == earlier.size
    and every i in 0..earlier.size { covers(earlier[i].sightings, later[i].sightings) }
}

// Takes in the copies that a new snapshot has, which may be none.
pub fn Credential.observe(edit self, copies: Copies, snapshot: Stamp, previous: Stamp?) {
  claim keeps_stays(old @stays, @stays, snapshot)
  claim @is_in_just(copies)
  claim @is_closed() == (copies.is_empty() and old @checklist.revoke is not none)
  claim @dismissal == (old self).dismissal_after(copies, snapshot)
  claim if @is_set_aside() { gains_no_copy(old @stays, @stays) }

  // What brought the value back may have brought its account back too.
  if not @stays.is_empty() and not @is_present() and not copies.is_empty() {
    @returned_in = snapshot
    @checklist = Checklist {}
  }

  if @is_set_aside() and @would_gain_copy(copies) and edit @dismissal is some(dismissal) {
    dismissal.lapsed_in = snapshot.number
  }

  var continuing = Set<Text>()
  for at, edit stay in @stays {
    invariant every path in continuing {
      any i in 0..at { @stays[i].path == path and @stays[i].gone_in is none }
    }

    invariant every done in (old @stays)[..at] {
      if done.gone_in is none and copies.has(done.path) { continuing.has(done.path) }
    }

    if not stay.is_current() { continue }
    if copies.get(stay.path) is some(sightings) {
      stay.sightings = sightings
      continuing.add(stay.path)
    } else {
      stay.gone_in = snapshot
    }
  }

  for path, sightings in copies {
    invariant if @is_set_aside() { gains_no_copy(old @stays, @stays) }

    if not continuing.has(path) {
      @stays.push(Stay { path, absent_before: previous, sightings })
    }
  }
}
