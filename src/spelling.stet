// Says when two spellings are the same name, for sites, ions and columns alike.
import unicode

const dot_above = '\u{307}'

// Names match if their keys are equal: they have the same words, in any case, with any white space
// between them, with any i or apostrophe, and with any invisible characters. Accents count.
pub fn name_key(name: Str) -> Text {
  var visible = ""
  for c in name.chars {
    if not is_invisible(c) { visible.push_char(c) }
  }

  lower = lower_case(visible)
  if lower.is_ascii() { return lower }

  // With accents apart from their letters, İ is an i and a dot, which may follow other accents.
  var key = "", is_on_i = false
  for c in unicode.nfd(lower).chars {
    if unicode.category(c) is not :nonspacing_mark { is_on_i = c is 'i' | 'ı' }
    if is_on_i and c == dot_above { continue }
    key.push_char(match c {
      'ı' => 'i'
      '‘' | '’' => '\''
      else => c
    })
  }

  unicode.nfc(key)
}

// The name's words in lower case, with one space between them. Unlike a key, it's fit to be shown.
pub fn lower_case(name: Str) -> Text { unicode.name_key(unicode.words(name).join(" ")) }

// It has nothing but white space and invisible characters.
pub fn is_blank(name: Str) -> Bool { name.chars.all(c => c.is_space() or is_invisible(c)) }

// Unicode's own list leaves out control characters, and those that lay out ruby and hieroglyphs.
fn is_invisible(c: Char) -> Bool {
  not c.is_space()
    and (unicode.is_default_ignorable(c)
      or unicode.category(c) is :control
      or c is '\u{fff9}'..='\u{fffb}' | '\u{13430}'..='\u{1343f}')
}
