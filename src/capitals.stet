// How a name is written wholly in capitals.
import unicode

// In ASCII, only the small letters change.
claim every c: Char {
  if Int(c) < 128 {
    Int(unicode.upper_char(c)) == if c is 'a'..='z' { Int(c) - 32 } else { Int(c) }
  }
}

// A letter with no single capital, such as ß, stays. So a name keeps its length in code points.
pub fn capitals(chars: [Char]) -> List<Char> { chars.map(c => unicode.upper_char(c)) }
