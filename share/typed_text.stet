// Text that people type or paste, as it reads on a screen.
import unicode

// Leaves just the words, with one plain space between them and nothing invisible in them.
pub fn tidy(text: Str) -> Text {
  var visible = ""
  for char in text.chars {
    if not unicode.is_default_ignorable(char) { visible.push_char(char) }
  }

  unicode.words(visible).join(" ")
}
