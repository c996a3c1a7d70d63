// A name is saved as it was typed, and judged by what can be seen of it.
import unicode

const blank_braille = '\u{2800}'

fn is_invisible(letter: Char) -> Bool {
  unicode.is_default_ignorable(letter)
    or (unicode.category(letter) == :control and not letter.is_space())
    or letter == blank_braille
}

// A name without its case or its invisible characters. Starts that tie are sorted by this and not
// by `name_key`, which also evens out the spacing between words. That could swap two starts, and so
// change the plan and the promise of a board that's already saved.
pub fn sort_key(name: Str) -> Text {
  unicode.name_key(unicode.split_where(name, is_invisible).join(""))
}

// This decides whether a name is taken or blank. Two names with the same key count as one, and a
// blank name's key is empty.
pub fn name_key(name: Str) -> Text { unicode.words(sort_key(name)).join(" ") }
