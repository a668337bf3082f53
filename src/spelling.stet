// Says when two spellings are the same name, for sites, ions and columns alike.
import unicode

// Names match if their keys are equal: they have the same words, in any case and with any white
// space between them.
pub fn name_key(name: Str) -> Text { unicode.name_key(unicode.words(name).join(" ")) }
