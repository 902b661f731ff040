// What a search of the villages asks for, and which text matches it.
import text_search
import unicode
import server/http

type SearchText = Text where it.size <= 200, "must be at most 200 bytes"
pub data Search is http.Query { q: SearchText = "" }

// `name` is none if it may not be searched. A code has nothing to fold.
pub fn matches(text: Str, code: Str, name: Str?) -> Bool {
  part = folded(text)
  code.contains(part) or (name is some(shown) and folded(shown).contains(part))
}

// Returns what a search compares, which has no case or accents, and one kind of apostrophe.
pub fn folded(text: Str) -> Text {
  var usual = ""
  for char in text.chars {
    if not is_rare_accent(char) { usual.push_char(char) }
  }

  // By itself, `text_search.fold` would keep the rarer capitals.
  text_search.fold(unicode.fold_full(usual))
}

// These have to be dropped before folding. `unicode.fold_full` would turn the first into a letter,
// and `text_search.fold` would keep the three Unicode blocks that follow it.
fn is_rare_accent(char: Char) -> Bool {
  match Int(char) {
    0x345 => true            // The Greek iota subscript
    0x1ab0..=0x1aff => true  // Combining Diacritical Marks Extended
    0x1dc0..=0x1dff => true  // Combining Diacritical Marks Supplement
    0xfe20..=0xfe2f => true  // Combining Half Marks
    else => false
  }
}
