// An entry on the desk's symbol list.
import json { Json }
import unicode

// The tables that search for the names take up to about 100 bytes for each byte of them.
pub const max_symbols = 50_000
pub const max_name_bytes = 500_000  // for all the names together

// What to look for in a headline: a ticker, such as "ALL", or a company's name, such as "Allstate".
pub type Name = Text
  where 1 <= it.size <= 100 and is_tidy(it),
    "must have 1 to 100 bytes, with a letter or a digit, no control character and no space at an end"

// What a match is tagged with, which is usually the ticker.
pub type Security = Text
  where 1 <= it.size <= 32 and is_tidy(it),
    "must have 1 to 32 bytes, with a letter or a digit, no control character and no space at an end"

pub data Symbol { name: Name, security: Security, common_word: Bool }
pub Symbol is Json

// What the desk may add. The stored symbols don't have to pass this, as older ones may not.
pub data NewSymbol { name: NewName, security: NewSecurity, common_word: Bool }
pub NewSymbol is Json

pub type NewName = Name
  where not has_format_end(it),
    "can't begin or end with an invisible format character, such as a byte order mark"

pub type NewSecurity = Security
  where not has_format_end(it),
    "can't begin or end with an invisible format character, such as a byte order mark"

// Such a character is easily pasted by mistake. Inside a name, it may be part of the spelling.
fn has_format_end(text: Str) -> Bool {
  [text.chars.first(), text.chars.last()].any(
    end => end is some(c) and unicode.category(c) is :format
  )
}

// A stray space or line break would silently keep a name from matching.
fn is_tidy(text: Str) -> Bool {
  unicode.trim(text) == text
    and text.chars.any(c => unicode.is_letter(c) or unicode.is_digit(c))
    and text.chars.all(c => unicode.category(c) is not :control)
}
