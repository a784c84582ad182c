// A teammate's word that a credential is a false alarm.

// A harmless value was never a secret. A coincidence was one, and what's left is only spelled the
// same.
pub type Kind = harmless | coincidence

pub data Dismissal {
  kind: Kind,
  sealed_reason: Text,  // It may quote a secret, even one that isn't known yet.
  snapshot: Int,        // The one that they looked at.
  by: Text,
  at: Moment,
}

// A dismissal with its reason decrypted, but not yet masked.
pub data Opened { dismissal: Dismissal, reason: Text }
