const style: Str = embed "style.html"

test "the fonts that are measured are the style sheet's" {
  expect style.contains("svg \{ font: {Font.body.size}px \"Helvetica Neue\", Arial, ")
  for (class, font) in [("title", Font.title), ("heading", Font.heading), ("axis", Font.heading)] {
    expect font.is_bold
      and style.contains(".{class} \{ font-size: {font.size}px; font-weight: bold")
  }
}
