// An id or a subsystem. Text that's pasted into a spreadsheet picks up characters that can't be
// seen, and those mustn't make two names of one.
import unicode

pub type Name = distinct Text where is_tidy(it)

pub Name is Shown {
  fn text(self) -> Text { Text(self) }
}

pub Name is FromText {
  fn read(text: Str) -> Name? { Name(tidied(text)) }
}

// Whether there's nothing in it that can be seen.
pub fn is_blank(text: Str) -> Bool {
  not text.bytes.any(byte => byte is '!'..='~') and tidied(text).is_empty()
}

fn is_tidy(text: Str) -> Bool { is_plain(text) or tidied(text) == text }

// Most names are like this, and need no look at Unicode's tables.
fn is_plain(text: Str) -> Bool { text.bytes.all(byte => byte is '!'..='~') }

// Tabs and line breaks are control characters too, but they count as spaces.
fn is_invisible(char: Char) -> Bool {
  unicode.is_default_ignorable(char)
    or char is '\u{fff9}'..='\u{fffb}'
    or unicode.category(char) is :control and not char.is_space()
}

fn tidied(text: Str) -> Text {
  if is_plain(text) { return text }
  visible = unicode.split_where(text, is_invisible).join("")
  unicode.nfc(unicode.words(visible).join(" "))
}
