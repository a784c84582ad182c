fn stamp(number: Int) -> Stamp {
  Stamp { number, taken_on: time.date(Moment.epoch() + 24h * number) }
}

fn Credential.see(edit self, number: Int, paths: [Str]) {
  copies = Map.of(paths, path => (Text(path), List.filled(1, Sighting { line: 1, excerpt: "***" })))
  @observe(copies, stamp(number), if number > 1 { stamp(number - 1) } else { none })
}

fn Credential.confirm(edit self, step: Step) {
  @checklist.set(step, Confirmation { by: "fay", at: Moment.epoch() })
}

test "a revoked credential stays open until its last leftover is gone" {
  var credential = Credential { reason: :context }
  credential.see(1, ["a", "b"])
  expect credential.presence() == :present
  credential.confirm(:revoke)
  credential.see(2, ["b"])
  expect credential.presence() == :leftover and not credential.is_closed()
  credential.see(3, [])
  expect credential.is_closed()
  expect credential.stays.map(stay => stay.gone_in?.number) == [2, 3]
}

test "a deleted credential stays open until it's revoked" {
  var credential = Credential { reason: :context }
  credential.see(1, ["a"])
  credential.see(2, [])
  credential.confirm(:issue)
  credential.confirm(:deploy)
  expect credential.presence() == :absent and not credential.is_closed()
  credential.confirm(:revoke)
  expect credential.is_closed()
}

test "a value that returns has to be confirmed revoked again" {
  var credential = Credential { reason: :context }
  credential.see(1, ["a"])
  credential.confirm(:revoke)
  credential.see(2, [])
  credential.see(3, ["a"])
  expect credential.presence() == :returned and credential.files().size == 1
  expect credential.stays.map(stay => stay.absent_before?.number) == [none, 2]
  credential.see(4, [])
  expect not credential.is_closed()
}
