// Helpers for the scanner's tests.
import ../secrets { Secrets }
import ./detect { Reason, findings_in }
import ./scan { File, Scan }

pub fn found_in(content: Str, path: Str = "settings") -> List<(Text, Reason)> {
  findings_in(path, content).map(found => (found.span.text(content).utf8_lossy(), found.reason))
}

// The files are named "0", "1" and so on.
pub fn scan_of(contents: [Text], take known: Secrets = Secrets()) -> Scan {
  scan.run(known, List.filled_by(contents.size, at => File { path: "{at}", content: contents[at] }))
}

// The part that a drawn number stands for.
pub fn picked(parts: [Text], pick: u8) -> Text { parts[Int(pick) % parts.size] }

pub fn text_of(parts: [Text], picks: [u8], separator: Str = "") -> Text {
  picks.map(pick => picked(parts, pick)).join(separator)
}

pub fn drawn_password(picks: [u8]) -> Text {
  parts: List<Text> = ["a", "n", "Z", "7", "_", "-", ".", "!", "+", "é"]
  "t{text_of(parts, picks)}"
}

// Ways to write a password, which VALUE stands for. Each of the texts goes in each of the hosts, in
// place of TEXT.
pub data Ways {
  path: Text = "settings",
  hosts: List<Text> = ["TEXT"],
  texts: List<Text>,
  marks: Text = "",  // The marks that a password may have there.
}

pub fn Ways.shapes(self) -> List<Text> {
  @hosts.flat_map(host => @texts.map(text => host.replace("TEXT", text)))
}

// The files in which something other than just the password is picked out.
pub fn misread(all_ways: [Ways], password: Str) -> List<Text> {
  all_ways.flat_map(ways => {
    contents = ways.shapes().map(shape => shape.replace("VALUE", password))
    contents.filter(content => found_in(content, ways.path) != [(Text(password), :context)])
  })
}
