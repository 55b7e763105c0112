// Decides when two ways of typing a name are the same name.
import unicode

fn is_part_of_spelling(char: Char) -> Bool {
  not (char.is_space()
    or unicode.is_punctuation_or_symbol(char)
    or unicode.is_default_ignorable(char))
}

// Ignores case, spaces, punctuation, the invisible joiners of Sinhala, and whether a vowel sign was
// typed in one piece or two. The vowel signs themselves count, since they tell names apart.
pub fn name_key(name: Str) -> Text {
  claim if name.is_empty() { result.is_empty() }

  if name.is_empty() { return "" }
  var kept = ""
  for char in unicode.nfkc(name).chars {
    if is_part_of_spelling(char) { kept.push_char(char) }
  }

  unicode.name_key(kept)
}

// The same for a unit, except that "%" counts, so that a share isn't taken for families or a mark.
pub fn unit_key(word: Str) -> Text {
  if word.has('%') { name_key(word) + "%" } else { name_key(word) }
}
