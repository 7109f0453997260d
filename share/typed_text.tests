// Every character that Unicode gives this property.
fn chars_with(property: Str) -> List<Char> {
  var found = List<Char>()
  for range in (unicode.property_ranges(property) else panic("no such property")).chunks(2) {
    for code in range[0]..=range[1] { found.push(Char.of(code) else panic("not a character")) }
  }

  found
}

test "no kind of space, and nothing invisible, tells two names apart" {
  plain = name_key("Ana Ruiz")
  for space in chars_with("White_Space") {
    expect name_key("{space}Ana{space}{space}Ruiz{space}") == plain
  }

  for unseen in chars_with("Default_Ignorable_Code_Point") {
    expect name_key("{unseen}A{unseen}na {unseen} Ruiz{unseen}") == plain
  }

  for other in ["Ana Ruíz", "Ana Ruiz Jr.", "Ana M Ruiz", "An Aruiz"] {
    expect name_key(other) != plain
  }
}

test "in a name, all apostrophes are one character, and all hyphens and dashes another" {
  (apostrophes, dashes) = ("'‘’ʼ", "-\u{2010}\u{2011}–—")
  groups: List<Text> = [apostrophes, dashes, " ", ".", "a"]
  for i, group in groups {
    for j, other_group in groups {
      for mark in group.chars {
        expect name_key("Jo{mark}Ray") != name_key("JoRay")
        for other in other_group.chars {
          expect (name_key("Jo{mark}Ray{mark}s") == name_key("JO{other}RAY{other}S")) == (i == j)
        }
      }
    }
  }
}

test "a name has a letter of some alphabet, and no @" {
  expect could_be_name(each("李 明", "Person 01", "x", "0 ñ", "Ольга", "ᏣᎳᎩ"))
  expect not could_be_name(
    each("al@example.com", "Al <al@b.org>", "@", "+1 (555) 010-0100", "５５５", "—", "ʼ", "😀")
  )
  for unseen in chars_with("Default_Ignorable_Code_Point") {
    expect not could_be_name("555{unseen}0100")
  }
}
