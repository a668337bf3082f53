import ./fixtures { survey_of }
import ./readback { row_texts }

test "every sample has a row, which says why it's flagged or missing" {
  found = survey_of("""
    Weir,2026-02-01,1,1,,1,1,1
    Adit,2026-01-01,1,1,0.1,1,1,0
    Weir,2026-01-01,1,1,1,1,1,1
    Weir,2026-03-01,1,1,1,1,2,1
    """)
  (drawn, bottom) = draw(found.sites, 5, none, 1000)
  expect bottom == 1000 + 7 * row_height
  expect row_texts(drawn.text()) == [
    "Date | + meq/L | − meq/L | Imbalance",
    "Weir",
    "1 | 2026-01-01 | 3.000 | 3.000 | 0.00%",
    "2026-02-01 | Incomplete, so not plotted: no value for Na",
    "3 | 2026-03-01 | 3.000 | 4.000 | -14.29% | Flagged: its charges disagree by more than 5%",
    "Adit",
    "1 | 2026-01-01 | 2.100 | 2.000 | +2.44%",
  ]
}

test "the table shows a site's name in full, where the legend has cut it short" {
  name = "Wheal Margaret mine, outflow of the lower adit, 20 m above the settling pond"
  (drawn, _) = draw(survey_of("\"{name}\",2026-01-01,1,1,1,1,1,1").sites, 5, none, 1000)
  expect row_texts(drawn.text())[1] == name
}

// The table's rows as they're printed, with no tooltips. The weir is a quarter the first source.
fn printed_rows(first: Str, second: Str, is_first_above: Bool) -> List<readback.Row> {
  var lines: List<Text> = ["{first},2026-01-01,0,8,0,0,8,0", "{second},2026-01-01,4,0,0,4,0,0"]
  if not is_first_above { lines.reverse() }
  sites = survey_of("{lines.join("\n")}\nWeir,2026-01-01,3,2,0,3,2,0").sites
  readback.rows(draw(sites, 5, Mixing(sites, (first, second), 5, 10), 1000).0.text())
}

type StemSize = Int where 0 <= it <= 30

test "the printed table says which source the shares are from" (
  stem_size: StemSize,
  is_wide: Bool,
  is_first_above: Bool,
) {
  stem = if is_wide { "川".repeat(stem_size) } else { "n".repeat(stem_size) }
  (first, second) = ("{stem}-seep", "{stem}-bypass")
  rows = printed_rows(first, second, is_first_above)
  (first_at, second_at) = if is_first_above { (1, 3) } else { (3, 1) }
  expect rows[first_at].cells == ["{first} (first source)"]
  expect rows[second_at].cells == ["{second} (second source)"]
  expect rows[5].cells == ["Weir"] and rows[6].cells[4] == "25.0%"

  // The heading has room for 18 columns of a name, and a wide character takes two.
  fits = stem_size * (if is_wide { 2 } else { 1 }) + "-seep".size <= 18
  expect rows[0].cells[4]
    == "Share of the water from {if fits { first } else { "the first source" }}"
}

test "sources whose names differ only after 100 characters can be told apart in print" {
  stem = "Wheal Margaret mine: outflow of the lower adit 20 m above the settling pond in the Ward "
    + "Road compound at monitoring point"
  rows = printed_rows("{stem} north", "{stem} south", is_first_above: true)
  expect rows[1].cells == ["{stem} north (first source)"]
  expect rows[3].cells == ["{stem} south (second source)"]
}

type LongStem = Int where 40 <= it <= 130

test "however long their names, the sources are never printed alike" (
  stem_size: LongStem,
  ending: StemSize,
  is_wide: Bool,
) {
  stem = if is_wide { "川".repeat(stem_size) } else { "n".repeat(stem_size) }
  names = ["1", "2"].map(digit => "{stem}{digit}{"x".repeat(ending)}")
  rows = printed_rows(names[0], names[1], is_first_above: true)
  for at, role in [" (first source)", " (second source)"] {
    printed = rows[1 + 2 * at].cells[0].strip_suffix(role) else panic("its role follows it")
    shown = printed.trim_suffix("…")
    expect names[at].starts_with(shown) and not names[1 - at].starts_with(shown)
  }
}

test "only sources that would be printed alike are fitted to the page instead of being cut" {
  stem = "n".repeat(120)
  names = ["{stem}1", "{stem}2", "3{stem}"]
  sites = survey_of(names.map(name => "{name},2026-01-01,1,1,1,1,1,1").join("\n")).sites
  (second, fitted, cut) = each((1, 2, 1), (2, 0, 3))
  drawn = draw(sites, 5, Mixing(sites, (names[0], names[second]), 5, 10), 1000).0.text()
  expect drawn.count("textLength='1004'") == fitted and drawn.count("…<title>") == cut
}
