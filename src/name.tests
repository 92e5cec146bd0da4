test "any text can be read as a name, and reading that again changes nothing" (text: Text) {
  expect Name.read(text) is some(name) and Name.read(Str(name)) == some(name)
}

test "differences that can be seen are kept" {
  text = each("Power", "power", "Power 2", "P\u{f6}wer", "Power\u{b2}", "\u{96fb}\u{6e90}", "")
  expect Name.read(text) is some(name) and Str(name) == text
}

test "a tab or a line break is a space, and every other control character is dropped" {
  for codes in [(0x00, 0x1f), (0x7f, 0x9f), (0xfff9, 0xfffb)] {
    for code in codes.0..=codes.1 {
      char = Char.of(u32(code)) else panic("that's a character")
      between = if code is 0x09..=0x0d | 0x85 { " " } else { "" }
      expect Name.read("{char}A{char}{char}B {char} e{char}") == some(Name("A{between}B e"))
    }
  }
}

test "whatever it's read from, a name has no control character" (text: Text) {
  expect Name.read(text) is some(name)
    and Str(name).char_list().all(char => unicode.category(char) is not :control)
}

test "characters that only look alike stay different" {
  expect Name.read("\u{420}acing") != Name.read("Pacing")
  expect Name.read("Anti\u{2011}tachy") != Name.read("Anti-tachy")
}
