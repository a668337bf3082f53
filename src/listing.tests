import ./fixtures { survey_of, table_rows }

test "every sample has a row, which says why it's flagged or missing" {
  found = survey_of("""
    Weir,2026-02-01,1,1,,1,1,1
    Adit,2026-01-01,1,1,0.1,1,1,0
    Weir,2026-01-01,1,1,1,1,1,1
    Weir,2026-03-01,1,1,1,1,2,1
    """)
  (drawn, bottom) = draw(found.sites, 5, none, 1000)
  expect bottom == 1000 + 7 * row_height
  expect table_rows(drawn.text()) == [
    "Date | + meq/L | − meq/L | Imbalance",
    "Weir",
    "1 | 2026-01-01 | 3.000 | 3.000 | 0.00%",
    "2026-02-01 | Incomplete, so not plotted: no value for Na",
    "3 | 2026-03-01 | 3.000 | 4.000 | -14.29% | Flagged: its charges disagree by more than 5%",
    "Adit",
    "1 | 2026-01-01 | 2.100 | 2.000 | +2.44%",
  ]
}

test "a share near either end keeps its digits" {
  expect [0, 3, 47, 520, 9000, 10_000, 253_400, 999_999, whole].map(share => share_text(share))
    == ["0.0%", "0.0003%", "0.0047%", "0.052%", "0.90%", "1.0%", "25.3%", "99.9999%", "100.0%"]
}

test "the table shows a site's name in full, where the legend has cut it short" {
  name = "Wheal Margaret mine, outflow of the lower adit, 20 m above the settling pond"
  (drawn, _) = draw(survey_of("\"{name}\",2026-01-01,1,1,1,1,1,1").sites, 5, none, 1000)
  expect table_rows(drawn.text())[1] == name
}
