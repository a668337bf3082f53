test "text is cut only if it doesn't fit, and then keeps all that does" (
  text: Text,
  font: Font,
  pixels: u8,
  columns: u8,
) {
  place = Place(font, 24 + Int(pixels), 1 + Int(columns) / 8)
  shown = place.cut(text)
  expect place.fits(shown) and (shown == text) == place.fits(text)
  if shown == text { return }

  kept = shown.strip_suffix("…") else panic("it ends in an ellipsis")
  lost = text.strip_prefix(kept) else panic("it's the start of the text")
  expect not place.fits("{kept}{unicode.first_graphemes(lost, 1)}…")
}

test "wide letters are cut sooner than narrow ones, and an accent stays with its letter" {
  place = Place(:heading, 100, columns: 10)
  expect place.cut("W".repeat(10)) == "WWWWWW…" and place.cut("i".repeat(10)) == "iiiiiiiiii"
  expect Place(:heading, 85, columns: 9).cut("…ZzaaZa/aa") == "…ZzaaZa/…"  // It just fits.
  expect place.cut("W\u{301}".repeat(10)) == "W\u{301}".repeat(6) + "…"
}
