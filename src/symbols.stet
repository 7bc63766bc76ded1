// An entry on the desk's symbol list.
import json { Json }

// What to look for in a headline: a ticker, such as "ALL", or a company's name, such as "Allstate".
pub type Name = Text where 1 <= it.size <= 100, "must have 1 to 100 bytes"

// What a match is tagged with, which is usually the ticker.
pub type Security = Text where 1 <= it.size <= 32, "must have 1 to 32 bytes"

pub data Symbol { name: Name, security: Security, common_word: Bool }
pub Symbol is Json
