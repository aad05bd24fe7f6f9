// Decides when two spellings are the same mill, or the same species.
import unicode

pub type Name = Text where not key(it).is_empty(), "can't be blank"

// Two names match if their keys are equal. Invisible characters go first, since one can stand
// between two spaces, or between a letter and its accent.
pub fn key(name: Str) -> Text {
  visible = unicode.split_where(name, is_invisible).join("")
  unicode.name_key(unicode.words(visible).join(" "))
}

fn is_invisible(char: Char) -> Bool {
  char is '\u{ad}' | '\u{200b}'..='\u{200d}' | '\u{2060}' | '\u{feff}'
}
