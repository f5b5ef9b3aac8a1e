// Whether a text has something in it to read, by sight, speech or braille.
//
// The types of what's sent ask this. Those of what's saved ask less, so that older rows still load.
import unicode

// Unicode counts these as symbols. The second is what's left of a picture that's pasted as text.
const blank_braille_cell = '\u{2800}'
const missing_object = '\u{fffc}'

pub fn is_legible(text: Str) -> Bool { not unicode.trim_where(text, is_invisible).is_empty() }

// What a played file says where nobody has written any words yet.
pub const missing_mark = "[missing]"

pub fn is_missing_mark(text: Str) -> Bool { unicode.trim_where(text, is_invisible) == missing_mark }

fn is_invisible(char: Char) -> Bool {
  char.is_space()
    or unicode.category(char) is :control
    or unicode.is_default_ignorable(char)
    or char == blank_braille_cell
    or char == missing_object
}
