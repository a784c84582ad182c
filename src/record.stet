// Proves that no change, by any route, clears the record of who could have seen a credential.
// Nothing here runs.
import server/private_rows
import ./credential { Credential }
import ./exposure { Grant }
import ./state { State }

spec fn grant_at(state: State, key: (Text, Text)) -> Grant? {
  state.grants.row(key)?.read(private_rows.read_as(key.0))
}

spec fn baseline_at(state: State, project: Text) -> Int? {
  state.projects.row(project)?.read(private_rows.read_as(project))?.baseline
}

spec fn is_listed(state: State, grant_key: (Text, Text), id: Int) -> Bool {
  grant_at(state, grant_key) is some(grant)
    and state.credential((grant_key.0, id)) is some(credential)
    and baseline_at(state, grant_key.0) is some(baseline)
    and grant.exposes(credential, baseline)
}

// So a project's next snapshot has a number above every grant's `snapshots_before`.
spec fn is_valid(state: State) -> Bool {
  every key: (Text, Text) {
    if grant_at(state, key) is some(grant) {
      grant.snapshots_before <= state.snapshots.count_in(:under(key.0))
    }
  }
}

// What `State.rules` has every change prove.
pub spec fn is_kept(before: State, after: State) -> Bool {
  keeps_credentials(before, after)
    and keeps_grants(before, after)
    and keeps_baselines(before, after)
    and (is_valid(after) or not is_valid(before))
}

spec fn keeps_credentials(before: State, after: State) -> Bool {
  every key: (Text, Int) {
    if before.credential(key) is some(earlier) and after.projects.row(key.0) is not none {
      after.credential(key) is some(later)
        and keeps_past(earlier, later, before.snapshots.count_in(:under(key.0)))
    }
  }
}

// Every stay is still on record, and its end is the same, or in a snapshot that's new.
spec fn keeps_past(earlier: Credential, later: Credential, earlier_snapshots: Int) -> Bool {
  earlier.stays.size <= later.stays.size and every at, stay in earlier.stays {
    later.stays[at].path == stay.path
      and later.stays[at].absent_before == stay.absent_before
      and (later.stays[at].gone_in == stay.gone_in
        or (later.stays[at].gone_in is some(gone) and gone.number > earlier_snapshots))
  }
}

spec fn keeps_grants(before: State, after: State) -> Bool {
  every key: (Text, Text) {
    if grant_at(before, key) is some(earlier) and after.projects.row(key.0) is not none {
      grant_at(after, key) is some(later) and (later == earlier or later.is_withdrawn)
    }
  }
}

spec fn keeps_baselines(before: State, after: State) -> Bool {
  every project: Text {
    if baseline_at(before, project) is some(earlier) and after.projects.row(project) is not none {
      baseline_at(after, project) is some(later) and earlier <= later
    }
  }
}

// Each project is either as it was, or gone with all of its grants.
pub spec fn only_removes_projects(before: State, after: State) -> Bool {
  (every key: (Text, Text) {
    if after.grants.row(key) is none {
      before.grants.row(key) is none or after.projects.row(key.0) is none
    } else {
      identical(after.grants.row(key), before.grants.row(key))
        and after.snapshots.count_in(:under(key.0)) == before.snapshots.count_in(:under(key.0))
    }
  })
    and every key: (Text, Int) {
      identical(after.credentials.row(key), before.credentials.row(key))
        or after.projects.row(key.0) is none
    }
}

pub proof fn new_state_is_valid() { claim is_valid(State {}) }

// Whoever was listed still is, unless their grant was withdrawn or the project deleted.
pub proof fn no_change_clears_anyone(
  before: State,
  after: State,
  grant_key: (Text, Text),
  id: Int,
) {
  require is_valid(before), is_kept(before, after)
  claim is_valid(after)
  claim if is_listed(before, grant_key, id) and after.projects.row(grant_key.0) is not none {
    is_listed(after, grant_key, id) or grant_at(after, grant_key)?.is_withdrawn == true
  }
}
