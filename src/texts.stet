// The text that people type: codes, analytes, accounts' names, reasons and notes.
import unicode

// A request has to have these.
pub type NewName = Name where shows_something(it), "can't be blank"
pub type NewReason = Reason where shows_something(it), "can't be blank"

// What's saved has these, since earlier builds took some text that shows nothing.
pub type Name = Text where 1 <= it.char_count() <= 100 and not it.is_blank()
pub type Reason = Text where 1 <= it.char_count() <= 2000 and not it.is_blank()

fn shows_something(text: Str) -> Bool { text.chars.any(char => not is_unseen(char)) }

fn is_unseen(char: Char) -> Bool {
  char.is_space() or unicode.category(char) is :control or unicode.is_default_ignorable(char)
}
