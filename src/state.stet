// The stored data, and the rules that every change to it has to pass.
import time { Date }
import server/private_rows { Private }
import server/saved_state { Tx }
import server/store
import ./credential { Credential, Presence, Stay }
import ./dismissal { has_new_copy }
import ./exposure { Grant }
import ./record

const max_projects_per_client = 10
const max_team_size = 50
const max_grants = 1_000
const max_snapshots = 5_000

pub type Role = client | freelancer

// `baseline` is the number of the snapshot up to which a value has always been where it's found.
pub data Project { name: Text, baseline: Int = 1 }

pub data Vault { sealed: Text }

pub data Snapshot {
  taken_on: Date,
  received_at: Moment,
  file_count: Int,
  tally: Tally,
  skipped_count: Int = 0,  // How many of its files were in skipped folders.
}

// How a snapshot left the project's credentials. The new ones are also counted as present.
pub data Tally {
  new: Int,
  present: Int = 0,
  leftover: Int = 0,
  returned: Int = 0,
  absent: Int = 0,
  lapsed: Int = 0,  // How many dismissals lapsed in it.
}

pub fn Tally.count(edit self, presence: Presence) {
  match presence {
    :present => @present += 1
    :leftover => @leftover += 1
    :returned => @returned += 1
    :absent => @absent += 1
  }
}

pub data SeatIndexes { member: store.Index<Text>, client: store.Index<Text> }

pub SeatIndexes is store.Indexes<(Text, Text), Role> {
  fn add_keys(edit self, key: (Text, Text), role: Role) {
    @member.add(key.1)
    if role is :client { @client.add(key.1) }
  }
}

// Every key begins with a project's id, which is also the owner of each `Private` row.
pub type State {
  pub projects: store.Table<Text, Private<Project>> = store.Table(),

  // Who is on each project's team, by project and member.
  pub seats: store.Table<(Text, Text), Role, store.InMemory, SeatIndexes> = store.Table(),
  pub grants: store.Table<(Text, Text), Private<Grant>> = store.Table(),
  pub vaults: store.Table<Text, Private<Vault>> = store.Table(),

  // These are numbered from 1 in each project.
  pub snapshots: store.Table<(Text, Int), Private<Snapshot>> = store.Table(),
  pub credentials: store.Table<(Text, Int), Private<Credential>> = store.Table(),
}

pub State is store.Tables

pub const database = saved_state.Database<State>.new()

pub fn State.role(self, project: Str, member: Str) -> Role? { @seats.get((project, member)) }

pub spec fn State.credential(self, key: (Text, Int)) -> Credential? {
  @credentials.row(key)?.read(private_rows.read_as(key.0))
}

pub fn State.remove_project(edit self, project: Str) {
  claim record.only_removes_projects(old self, self)
  claim @projects.differs_only_at(old @projects, project) and @projects.row(project) is none

  // A new table won't compile until it's listed here.
  State { projects: _, seats: _, grants: _, vaults: _, snapshots: _, credentials: _ } = self
  @projects.remove(project)
  @vaults.remove(project)
  _ = @grants.remove_range(:under(project))
  _ = @snapshots.remove_range(:under(project))
  _ = @credentials.remove_range(:under(project))
  _ = @seats.remove_range(:under(project))
}

// A client's projects go with their account. The library calls this as the member who has left.
pub fn State.remove_member(edit self, edit tx: Tx, _member_id: Str) {
  for (key, role) in @seats.all_with_key(it => it.member, tx.user_id).to_list() {
    invariant record.only_removes_projects(old self, self)

    match role {
      :client => @remove_project(key.0)
      :freelancer => @seats.remove(key)
    }
  }
}

// The role in which a member makes a change. A new project has no earlier team to ask.
fn acting_role(before: State, after: State, project: Str, member: Str) -> Role? {
  if before.role(project, member) is some(role) { return role }
  if before.projects.has(project) { none } else { after.role(project, member) }
}

// Whether `later` still has each stay, with at most its end filled in by a snapshot that's new.
fn keeps_history(earlier: Credential, later: Credential, earlier_snapshots: Int) -> Bool {
  earlier.stays.size <= later.stays.size
    and every at, stay in earlier.stays { keeps_stay(stay, later.stays[at], earlier_snapshots) }
}

fn keeps_stay(earlier: Stay, later: Stay, earlier_snapshots: Int) -> Bool {
  has_just_ended =
    earlier.gone_in is none and later.gone_in is some(gone) and gone.number > earlier_snapshots
  later.path == earlier.path
    and later.absent_before == earlier.absent_before
    and (later.gone_in == earlier.gone_in or has_just_ended)
}

// Whether `later` has only copies that `earlier` had, and no dismissal that's new but out of date.
fn may_be_set_aside(earlier: Credential, later: Credential, latest_snapshot: Int) -> Bool {
  (later.dismissal == earlier.dismissal or later.dismissal?.snapshot == latest_snapshot)
    and later.stays.size == earlier.stays.size
    and every at, stay in earlier.stays {
      not has_new_copy(stay.sightings, later.stays[at].sightings)
    }
}

pub State is saved_state.Stored {
  keeps_members = true

  fn rules(before: State, after: State, edit tx: Tx) {
    // A new table won't compile until it's listed here.
    State { projects, seats, grants, vaults, snapshots, credentials } = after
    user = copy tx.user_id

    by_client = projects.all_changes(
      before.projects,
      (project, _, _) => acting_role(before, after, project, user) == :client,
    )
    kept_by_client = tx.keeps_rule("only its client makes, changes or deletes a project", by_client)
    proved require kept_by_client

    moves_forward = projects.all_changes(before.projects, (project, old_row, new_row) => {
      reader = private_rows.read_as(project)
      earlier = old_row?.read(reader)?.baseline else 1
      later = new_row?.read(reader)?.baseline else return true
      later == earlier or earlier < later <= snapshots.count_under(project)
    })

    kept_moves_forward =
      tx.keeps_rule("a baseline starts at 1, and only moves to a later snapshot", moves_forward)
    proved require kept_moves_forward

    seated_by_client = seats.all_changes(before.seats, ((project, member), _, role) => {
      acting_role(before, after, project, user) == :client or (member == user and role is none)
    })

    kept_seated_by_client =
      tx.keeps_rule("only the client changes the team, though anyone may leave", seated_by_client)
    proved require kept_seated_by_client

    granted_by_client = grants.all_changes(
      before.grants,
      ((project, _), _, _) => acting_role(before, after, project, user) == :client,
    )
    kept_granted_by_client = tx.keeps_rule("only the client says who had access", granted_by_client)
    proved require kept_granted_by_client

    by_team = vaults.all_changes(
      before.vaults,
      (project, _, _) => before.seats.has((project, user)),
    )
      and snapshots.all_changes(before.snapshots, (key, _, _) => before.seats.has((key.0, user)))
      and credentials.all_changes(
        before.credentials,
        (key, _, _) => before.seats.has((key.0, user)),
      )
    kept_by_team = tx.keeps_rule("only its team changes a project's register", by_team)
    proved require kept_by_team

    has_history = credentials.all_changes(before.credentials, ((project, _), old_row, new_row) => {
      reader = private_rows.read_as(project)
      earlier = old_row?.read(reader) else return true
      later = new_row?.read(reader) else return not projects.has(project)
      keeps_history(earlier, later, before.snapshots.count_under(project))
    })

    kept_has_history =
      tx.keeps_rule("a credential's history lasts as long as its project", has_history)
    proved require kept_has_history

    were_seen = credentials.all_changes(before.credentials, ((project, _), old_row, new_row) => {
      reader = private_rows.read_as(project)
      later = new_row?.read(reader) else return true
      if not later.is_set_aside() { return true }
      earlier = old_row?.read(reader) else return false
      may_be_set_aside(earlier, later, snapshots.count_under(project))
    })

    kept_were_seen = tx.keeps_rule("a dismissal covers only the copies that were seen", were_seen)
    proved require kept_were_seen

    has_grants = grants.all_changes(before.grants, ((project, _), old_row, new_row) => {
      reader = private_rows.read_as(project)
      earlier = old_row?.read(reader) else return true
      later = new_row?.read(reader) else return not projects.has(project)
      later == earlier or later == Grant { ..earlier, is_withdrawn: true }
    })

    kept_has_grants =
      tx.keeps_rule("a grant lasts as long as its project, and can only be withdrawn", has_grants)
    proved require kept_has_grants

    counts_snapshots = grants.all_changes(before.grants, ((project, _), old_row, new_row) => {
      grant = new_row?.read(private_rows.read_as(project)) else return true
      old_row is not none or grant.snapshots_before == snapshots.count_under(project)
    })

    kept_counts_snapshots =
      tx.keeps_rule("a new grant says how many snapshots came before it", counts_snapshots)
    proved require kept_counts_snapshots

    has_snapshots = snapshots.all_changes(
      before.snapshots,
      ((project, _), old_row, _) => old_row is none or not projects.has(project),
    )
    kept_has_snapshots =
      tx.keeps_rule("a snapshot lasts as long as its project, unchanged", has_snapshots)
    proved require kept_has_snapshots

    // Without its vault, a project would look for no leftovers and mask nothing.
    has_vault = vaults.all_changes(
      before.vaults,
      (project, _, new_row) => new_row is not none or not projects.has(project),
    )
    kept_has_vault = tx.keeps_rule("a vault lasts as long as its project", has_vault)
    proved require kept_has_vault

    tx.guard_rule(
      "a project has a limited number of grants",
      grants.all_changes(before.grants, (key, _, _) => grants.count_under(key.0) <= max_grants),
      message: "The project has too many grants.",
    )

    tx.guard_rule(
      "a project has a limited number of snapshots",
      snapshots.all_changes(before.snapshots, (key, _, _) => key.1 <= max_snapshots),
      message: "The project has too many snapshots.",
    )

    tx.guard_rule(
      "a team has a limited size",
      seats.all_changes(
        before.seats,
        ((project, _), _, _) => seats.count_under(project) <= max_team_size,
      ),
      message: "The team is full.",
    )

    tx.guard_rule(
      "a client has a limited number of projects",
      seats.count_by(it => it.client, user) <= max_projects_per_client,
      message: "You have too many projects.",
    )

    // record.stet shows from this that no change clears anyone who could have seen a credential.
    if not tx.skips_proof {
      proved require record.is_kept(before, after)
    }
  }
}
