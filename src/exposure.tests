import ./credential { Stamp }
import ./scanning/scan { Sighting }

fn day(number: Int) -> Date { time.date(Moment.epoch() + 24h * number) }

// Snapshot n is taken on day 10n.
fn stamp(number: Int) -> Stamp { Stamp { number, taken_on: day(10 * number) } }

// A credential that app/.env held in the snapshots that are true.
fn history(held: [Bool]) -> Credential {
  var credential = Credential { reason: :context }
  for at, is_held in held {
    var copies = Map<Text, List<Sighting>>()
    if is_held { copies["app/.env"] = [Sighting { line: 1, excerpt: "***" }] }
    credential.observe(copies, stamp(at + 1), if at > 0 { stamp(at) } else { none })
  }

  credential
}

fn bob(from: Int, until: Int?, snapshots_before: Int) -> Grant {
  Grant {
    contractor: "Bob",
    folder: "app",
    from: day(from),
    until: until.map(day),
    snapshots_before,
  }
}

test "a value in the first snapshot may always have been there" {
  expect bob(-900, -800, snapshots_before: 1).exposes(history([true]), baseline: 1)
}

test "a later value is exposed only to those who hadn't left" {
  expect not bob(0, 9, snapshots_before: 2).exposes(history([false, true]), baseline: 1)
  expect bob(0, 10, snapshots_before: 2).exposes(history([false, true]), baseline: 1)
  expect bob(0, none, snapshots_before: 2).exposes(history([false, true]), baseline: 1)
}

test "a backdated deletion doesn't clear someone who was on record" {
  expect bob(21, 30, snapshots_before: 1).exposes(history([true, false]), baseline: 1)
  expect not bob(21, 30, snapshots_before: 2).exposes(history([true, false]), baseline: 1)
}

expect exposed_to(history([true]), [bob(1, 2, 0), bob(4, 5, 0)], baseline: 1).size == 1

type Days = Int where 0 <= it <= 60
type Baseline = Int where 1 <= it <= 5

test "exposure agrees with asking about each day in turn" (
  held: [Bool; 5],
  first: Days,
  length: Days,
  baseline: Baseline,
) {
  // Between two snapshots, the value may have been there if either of them has it.
  var could_see = false
  for today in first..=first + length {
    for gap in 0..=5 {
      is_in_gap = today >= 10 * gap and (gap == 5 or today <= 10 * (gap + 1))
      if is_in_gap and (held.get(gap - 1) == true or held.get(gap) == true) { could_see = true }
    }

    // If a snapshot up to the baseline has it, it was there on every day before that one.
    for number in 1..=baseline {
      if held[number - 1] and today <= 10 * number { could_see = true }
    }
  }

  expect bob(first, first + length, 5).exposes(history(held), baseline) == could_see
}
