// README.md's rule for which copies count, for the scan's claims. It shares no code with the scan.

pub spec fn holds_copy(content: [u8], value: [u8]) -> Bool {
  any at in 0..content.size { is_copy_at(content, value, at) }
}

pub spec fn is_copy_at(content: [u8], value: [u8], at: Int) -> Bool {
  appears_at(content, value, at) and counts(content, at, at + value.size)
}

pub spec fn counts(content: [u8], start: Int, end: Int) -> Bool {
  end - start >= 8 or (begins_word(content, start) and not is_letter_or_digit(content.get(end)))
}

spec fn begins_word(content: [u8], at: Int) -> Bool {
  match (content.get(at - 3), content.get(at - 2), content.get(at - 1)) {
    (before, some('-'), some('a'..='z' | 'A'..='Z')) =>
      before != '-' and not is_letter_or_digit(before)
    (_, some('\\'), some('a'..='z' | 'A'..='Z')) => true
    (some('%'), high, low) if is_hex_digit(high) and is_hex_digit(low) => true
    (_, _, last) => not is_letter_or_digit(last)
  }
}

spec fn is_letter_or_digit(byte: u8?) -> Bool { byte is some('a'..='z' | 'A'..='Z' | '0'..='9') }

spec fn is_hex_digit(byte: u8?) -> Bool { byte is some('a'..='f' | 'A'..='F' | '0'..='9') }
