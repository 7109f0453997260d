// Text that people type or paste, as it reads on a screen.
import unicode

// Two names that read the same, but for their capitals, have the same key.
pub fn name_key(name: Str) -> Text { plain_punctuation(unicode.name_key(tidy(name))) }

// This is false of an email address or a phone number. Unicode counts ʼ and some invisible
// characters as letters, so those are put aside first.
pub fn could_be_name(text: Str) -> Bool {
  if text.has('@') { return false }
  for char in plain_punctuation(tidy(text)).chars {
    if unicode.is_letter(char) { return true }
  }

  false
}

// Leaves just the words, with one plain space between them and nothing invisible in them.
pub fn tidy(text: Str) -> Text {
  var visible = ""
  for char in text.chars {
    if not unicode.is_default_ignorable(char) { visible.push_char(char) }
  }

  unicode.words(visible).join(" ")
}

// A phone or a word processor swaps an apostrophe or a hyphen for one of these as it's typed.
fn plain_punctuation(text: Str) -> Text {
  var plain = ""
  for char in text.chars {
    match char {
      '‘' | '’' | 'ʼ' => plain.add("'")
      '\u{2010}' | '\u{2011}' | '–' | '—' => plain.add("-")
      else => plain.push_char(char)
    }
  }

  plain
}
