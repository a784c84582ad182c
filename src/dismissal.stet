// A teammate's word that a credential is a false alarm. It covers only the copies that were seen,
// since today's sample may be tomorrow's password.
import ./scanning/scan { Sighting }

// A harmless value was never a secret. A coincidence was one, and what's left is only spelled the
// same.
pub type Kind = harmless | coincidence

pub data Dismissal {
  kind: Kind,
  sealed_reason: Text,  // It may quote a secret, even one that isn't known yet.
  snapshot: Int,        // The one that they looked at.
  by: Text,
  at: Moment,
  lapsed_in: Int? = none,  // The first snapshot since then to bring a new copy.
}

// A dismissal with its reason decrypted, but not yet masked.
pub data Opened { dismissal: Dismissal, reason: Text }

spec fn copies_with(sightings: [Sighting], excerpt: Text) -> Int {
  sightings.count(seen => seen.excerpt == excerpt)
}

pub spec fn covers(earlier: [Sighting], later: [Sighting]) -> Bool {
  every excerpt: Text { copies_with(later, excerpt) <= copies_with(earlier, excerpt) }
}

// Whether a file has more copies with some excerpt than it had. Their lines don't matter.
pub fn has_new_copy(earlier: [Sighting], later: [Sighting]) -> Bool {
  claim result == not covers(earlier, later)

  had = count_by_excerpt(earlier)
  count_by_excerpt(later).any((excerpt, count) => count > (had.get(excerpt) else 0))
}

fn count_by_excerpt(sightings: [Sighting]) -> Map<Text, Int> {
  claim every excerpt: Text {
    (result.get(excerpt) else 0) == copies_with(sightings, excerpt)
  }

  var counts = Map<Text, Int>()
  for seen in sightings { counts.increment(seen.excerpt) }
  counts
}
