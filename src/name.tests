test "any text can be read as a name, and reading that again changes nothing" (text: Text) {
  expect Name.read(text) is some(name) and Name.read(Str(name)) == some(name)
}

test "differences that can be seen are kept" {
  text = each("Power", "power", "Power 2", "P\u{f6}wer", "Power\u{b2}", "\u{96fb}\u{6e90}", "")
  expect Name.read(text) is some(name) and Str(name) == text
}
