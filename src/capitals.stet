// How a name is written wholly in capitals.
import unicode
import ./look_alikes { plain_char }

// Returns the plain form of a name's capitals. A letter with no single capital, such as ß, stays,
// so the name keeps its length in code points.
pub fn plain_capitals(name: [Char]) -> List<Char> {
  name.map(c => plain_char(unicode.upper_char(c)))
}

pub proof fn only_small_letters_change_in_ascii(name: [Char]) {
  claim plain_capitals(name).size == name.size
  claim every i, c in name {
    if Int(c) < 128 {
      Int(plain_capitals(name)[i]) == if c is 'a'..='z' { Int(c) - 32 } else { Int(c) }
    }
  }
}
