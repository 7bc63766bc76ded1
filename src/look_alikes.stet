// The characters that count as the same when a name is matched.

// The apostrophes, the spaces and the hyphens.
spec fn are_alike(a: Char, b: Char) -> Bool {
  a == b
    or (a is '\u{27}' | '\u{2018}' | '\u{2019}' and b is '\u{27}' | '\u{2018}' | '\u{2019}')
    or (a is '\u{20}' | '\u{a0}' | '\u{202f}' and b is '\u{20}' | '\u{a0}' | '\u{202f}')
    or (a is '\u{2d}' | '\u{2010}' | '\u{2011}' and b is '\u{2d}' | '\u{2010}' | '\u{2011}')
}

claim every a: Char {
  every b: Char { (plain_char(a) == plain_char(b)) == are_alike(a, b) }
}

pub fn plain_char(c: Char) -> Char {
  match c {
    '\u{2018}' | '\u{2019}' => '\''
    '\u{a0}' | '\u{202f}' => ' '
    '\u{2010}' | '\u{2011}' => '-'
    else => c
  }
}

// Replaces each look-alike with the ASCII one. No offset moves, since they count code points.
pub fn plain(chars: [Char]) -> List<Char> { chars.map(c => plain_char(c)) }
