// When two names count as one, whether they're boats', skippers' or accounts'.
import text_search
import unicode

// Two people seldom agree on a name's accents, spaces and punctuation.
pub fn is_same_name(a: Str, b: Str) -> Bool { bare_letters(a) == bare_letters(b) }

// A name that's all marks keeps them.
fn bare_letters(name: Str) -> Text {
  key = unicode.name_key(name)
  var bare = ""
  for char in text_search.fold(key).chars {
    if unicode.is_word_char(char) { bare.push_char(char) }
  }

  if bare.is_empty() { key } else { bare }
}
