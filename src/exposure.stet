// Works out who could have seen a credential. Snapshots only show a file on some days, so a value
// is taken to have been there for as long as they allow. If it was in a file by the snapshot
// numbered `baseline`, it's taken to have always been there.
import time { Date }
import ./credential { Credential, Stay }
import ./paths

// The client's record that a contractor could read a folder. Both days are included.
pub data Grant {
  contractor: Text,
  folder: Text,
  from: Date,
  until: Date?,           // None if they still can.
  snapshots_before: Int,  // How many snapshots the project had when this was recorded.
  is_withdrawn: Bool = false,
}

// Whether the contractor could read the stay's file on a day when it may have held the value.
spec fn could_see(grant: Grant, stay: Stay, baseline: Int, day: Date) -> Bool {
  first_found_in = (stay.absent_before?.number else 0) + 1
  grant.from <= day <= (grant.until else day)
    and (first_found_in <= baseline or (stay.absent_before?.taken_on else day) <= day)
    and day <= (stay.gone_in?.taken_on else day)
    and paths.is_inside(stay.path, grant.folder)
}

pub fn Grant.exposes(self, credential: Credential, baseline: Int) -> Bool {
  // Nobody who could have seen a copy, on any day, is left out.
  claim every stay in credential.stays {
    every day: Date {
      if could_see(self, stay, baseline, day) and not @is_withdrawn { result }
    }
  }

  // Nobody is listed for a withdrawn grant, or for a folder that never held a copy.
  claim if result {
    not @is_withdrawn and any stay in credential.stays { paths.is_inside(stay.path, @folder) }
  }

  not @is_withdrawn and credential.stays.any(stay => @reaches(stay, baseline))
}

fn Grant.reaches(self, stay: Stay, baseline: Int) -> Bool {
  left_before_it_came = @until is some(last_day)
    and stay.absent_before is some(absent)
    and absent.number >= baseline
    and last_day < absent.taken_on

  // Someone who was on record before the deletion was submitted stays there, whatever its date.
  came_after_it_left =
    stay.gone_in is some(gone) and gone.taken_on < @from and gone.number <= @snapshots_before

  not left_before_it_came and not came_after_it_left and paths.is_inside(stay.path, @folder)
}

fn exposed_to(credential: Credential, grants: [Grant], baseline: Int) -> Set<Text> {
  claim every name: Text {
    result.has(name) == any grant in grants {
      grant.contractor == name and grant.exposes(credential, baseline)
    }
  }

  var contractors = Set<Text>()
  for grant in grants {
    if grant.exposes(credential, baseline) { contractors.add(grant.contractor) }
  }

  contractors
}

// A credential with the measures of its exposure, which count its whole history.
pub data Assessed { id: Int, credential: Credential, contractor_count: Int, file_count: Int }

pub fn assess(id: Int, take credential: Credential, grants: [Grant], baseline: Int) -> Assessed {
  claim result.id == id and result.credential == old credential
  claim result.contractor_count == exposed_to(old credential, grants, baseline).size
  claim result.file_count == (old credential).files().size

  Assessed {
    id,
    contractor_count: exposed_to(credential, grants, baseline).size,
    file_count: credential.files().size,
    credential,
  }
}

spec fn may_rank_above(upper: Assessed, lower: Assessed) -> Bool {
  if upper.credential.is_closed() != lower.credential.is_closed() {
    lower.credential.is_closed()
  } else if upper.credential.status() != lower.credential.status() {
    lower.credential.status() is :dismissed
  } else if upper.contractor_count != lower.contractor_count {
    upper.contractor_count > lower.contractor_count
  } else if upper.file_count != lower.file_count {
    upper.file_count > lower.file_count
  } else {
    upper.id <= lower.id
  }
}

// Puts the open credentials first and the closed ones last, and in each status the most exposed
// first.
pub fn rank(edit entries: List<Assessed>) {
  claim is_permutation(entries, old entries)
  claim every lower in 0..entries.size {
    every upper in 0..lower { may_rank_above(entries[upper], entries[lower]) }
  }

  // Someone who stops reading at the first closed credential has missed no open one.
  claim every at, entry in entries {
    if entry.credential.is_closed() {
      every later in entries[at..] { later.credential.is_closed() }
    }
  }

  // Nor has someone who stops at the first dismissed one.
  claim every at, entry in entries {
    if entry.credential.status() is :dismissed {
      every later in entries[at..] { later.credential.status() is not :open }
    }
  }

  entries.sort_by(it => (Int(it.credential.status()), -it.contractor_count, -it.file_count, it.id))
}
