// Helpers for the scanner's tests.
import ../secrets { Secrets }
import ./scan { File, Scan }

// The files are named "0", "1" and so on.
pub fn scan_of(contents: [Text], take known: Secrets = Secrets()) -> Scan {
  scan.run(known, List.filled_by(contents.size, at => File { path: "{at}", content: contents[at] }))
}

// The part that a drawn number stands for.
pub fn picked(parts: [Text], pick: u8) -> Text { parts[Int(pick) % parts.size] }

pub fn text_of(parts: [Text], picks: [u8], separator: Str = "") -> Text {
  picks.map(pick => picked(parts, pick)).join(separator)
}
