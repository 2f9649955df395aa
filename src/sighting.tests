test "a terminal code's letter doesn't give it the shape of a word" {
  for letter in u8('A')..=u8('z') {
    if not letter.is_letter() { continue }
    expect Sighting("\u{1b}[{Char(letter)}", []).shape != Sighting("\u{1b}[1", []).shape
  }
}
