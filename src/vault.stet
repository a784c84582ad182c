// Keeps each project's secret values encrypted, under a key that isn't stored with them. They're
// needed to find leftovers, and to keep them out of responses. It also encrypts the reasons for
// dismissals, which may quote them.
import error
import json
import keys { Key, Keys }
import settings
import server/private_rows
import ./access { Viewer }
import ./dismissal { Dismissal, Opened }
import ./secrets { Secrets }
import ./state { State, Vault }

const min_key_size = 32

pub fn check_key() {
  if not (Keys.get("REGISTER_KEY") is some(key) and keys.has_min_size(key, min_key_size)) {
    fail settings.invalid("REGISTER_KEY", "must be at least {min_key_size} random bytes")
  }
}

// Under another key, new projects would be sealed so that no one key opened them all. Data that has
// come to that already still starts with either key.
pub fn check_key_opens(state: State) {
  for row in state.vaults.all() {
    (project, stored) = (row.key(), row.value())
    vault = stored.read(private_rows.read_as(project)) else panic("a vault belongs to its project")
    if keys.unseal(register_key(), context_of(project), vault.sealed) is not none { return }
  }

  if state.vaults.size() > 0 {
    fail settings.invalid("REGISTER_KEY", "isn't the key that this data was saved with")
  }
}

fn register_key() -> Key {
  Keys.get("REGISTER_KEY") else panic("the key was checked at startup")
}

fn context_of(project: Str) -> keys.Message { "secrets of project {project}" }

fn encrypt(context: keys.Message, plain: [u8]) -> Text {
  :ok(sealed) = Keys.seal(register_key(), context, plain)
    else fail error.new(500, "a project's secrets couldn't be encrypted")
  sealed
}

fn decrypt(context: keys.Message, sealed: Str) -> List<u8> {
  unsealed = keys.unseal(register_key(), context, sealed) catch _ {
    fail error.new(503, "a project's secrets couldn't be decrypted just now")
  }

  unsealed else fail error.new(500, "REGISTER_KEY isn't the key that this data was saved with")
}

pub fn seal(project: Str, known: Secrets) -> Vault {
  Vault { sealed: encrypt(context_of(project), json.encode(known.expose())) }
}

// Fails if they can't be decrypted, since no text of the project's could then be shown safely.
pub fn open(state: State, viewer: Viewer) -> Secrets {
  var known = Secrets()
  stored = state.vaults.get(viewer.project()) else return known
  plain = decrypt(context_of(viewer.project()), viewer.open(stored).sealed)
  values = json.decode<List<Text>>(plain) catch _ { panic("`seal` wrote a list of texts") }
  for value in values { known.add(value) }
  known
}

fn reason_context_of(project: Str) -> keys.Message { "a dismissal's reason in project {project}" }

pub fn seal_reason(project: Str, reason: Str) -> Text {
  encrypt(reason_context_of(project), reason)
}

pub fn open_reason(project: Str, dismissal: Dismissal) -> Opened {
  plain = decrypt(reason_context_of(project), dismissal.sealed_reason)
  Opened { dismissal, reason: plain.into_text() else panic("`seal_reason` wrote a text") }
}
