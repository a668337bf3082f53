// The shares that --mix gives, and the reasons for none.
import server/scenarios { write_file }
import ../fixtures { header }
import ../readback { row_texts }
import ./inputs { round_csv_header, round_ions, unit_rows }
import ./tool { expect_csv, piper, refusal, with_tool, write_inputs }

test "--mix needs two usable sites" with scenarios {
  with_tool(() => {
    expect piper("--mix Adit").exit_code == 2
    expect piper("--mix Adit Shaft") == refusal(1, "--mix: no site is named 'Shaft'")
    expect piper("--mix Adit adit") == refusal(1, "--mix: the two sources are the same site")
    write_file("in.csv", "{header}{unit_rows}\nShaft,2026-01-10,1,1,1,2,2,2")
    expect piper("--mix Shaft Spring")
      == refusal(1, "--mix: every sample from 'Shaft' is flagged or incomplete")
  })
}

test "--mix gives each other sample a share, or the reason that it has none" with scenarios {
  with_tool(() => {
    write_file(
      "in.csv",
      header + unit_rows + """

        Weir,2026-04-10,3.05,2.8,3.65,1.2,4.9,3.4
        Weir,2026-05-10,16,20,4,0,38,2
        Weir,2026-06-10,0.7,0.2,0.1,0.8,0.1,0.1
        Spring,2026-06-01,1.4,0.4,0.2,1.6,0.2,0.2
        Adit,2027-01-01,1.4,0.4,0.2,1.6,0.2,0.2
        Weir,2027-01-01,1.4,0.4,0.2,1.6,0.2,0.2
        """,
    )
    expect row_texts(piper("--mix Adit Spring").stdout) == [
      "Date | + meq/L | − meq/L | Imbalance | Share of the water from Adit | Misfit | Sources sampled on",
      "Adit (first source)",
      "1 | 2026-01-10 | 20.000 | 20.000 | 0.00%",
      "2 | 2027-01-01 | 2.000 | 2.000 | 0.00%",
      "Spring (second source)",
      "1 | 2026-01-10 | 2.000 | 2.000 | 0.00%",
      "2 | 2026-06-01 | 2.000 | 2.000 | 0.00%",
      "Weir",
      "1 | 2026-01-10 | 6.500 | 6.500 | 0.00% | 25.0% | 0.00% | 2026-01-10 and 2026-01-10",
      "2 | 2026-02-10 | 6.500 | 5.500 | +8.34% | Flagged: its charges disagree by more than 5%",
      "2026-03-10 | Incomplete, so not plotted: no value for Mg",
      "4 | 2026-04-10 | 9.500 | 9.500 | 0.00% | No share: the fit is poor | 34.40% | 2026-01-10 and 2026-06-01",
      "5 | 2026-05-10 | 40.000 | 40.000 | 0.00% | No share: it would be above 100% | 50.00% | 2026-01-10 and 2026-06-01",
      "6 | 2026-06-10 | 1.000 | 1.000 | 0.00% | No share: it would be below 0% | 100.00% | 2026-01-10 and 2026-06-01",
      "7 | 2027-01-01 | 2.000 | 2.000 | 0.00% | No share: the sources are too alike | 2027-01-01 and 2026-06-01",
    ]
    expect row_texts(piper("--mix Spring Adit").stdout)[8].contains("| 75.0% |")
    expect row_texts(piper("--mix Adit Spring --tolerance 9").stdout)[9].contains("| 21.2% |")
    expect row_texts(piper("--mix Adit Spring --max-misfit 40").stdout)[11].contains("| 26.6% |")
  })
}

test "a source's nearest balanced sample stands for it, and the earlier of two that tie"
    with scenarios {
  with_tool(() => {
    write_inputs(
      round_ions,
      header + """
        Adit,2026-01-21,140,30,23,0,480,17.75
        Adit,2026-01-11,280,60,46,0,1200,35.5
        Adit,2026-01-01,280,60,46,0,960,35.5
        Upstream,2026-01-10,60,12,23,244,24,17.75
        Weir,2026-01-11,115,24,28.75,183,258,22.1875
        Weir,2026-01-12,100,21,23,122,252,17.75
        """,
    )
    expect_csv("--mix Adit Upstream", [
      round_csv_header,
      `Adit,1,2026-01-01,21.000,21.000,0.00,,first,,,,,,,,,,,`,
      `Adit,2,2026-01-11,21.000,26.000,-10.64,Flagged: its charges disagree by more than 5%,first,,,,,,,,,,,`,
      `Adit,3,2026-01-21,10.500,10.500,0.00,,first,,,,,,,,,,,`,
      `Upstream,1,2026-01-10,5.000,5.000,0.00,,second,,,,,,,,,,,`,
      `Weir,1,2026-01-11,9.000,9.000,0.00,,,25.0,0.00,,2026-01-01,2026-01-10,0.000,0.000,0.000,0.000,0.000,0.000`,
      `Weir,2,2026-01-12,7.750,7.750,0.00,,,50.0,0.00,,2026-01-21,2026-01-10,0.000,0.000,0.000,0.000,0.000,0.000`,
    ])
  })
}

test "a share near either end keeps its digits, and a misfit that's just at the limit passes"
    with scenarios {
  with_tool(() => {
    write_inputs(
      round_ions,
      header + """
        Adit,2026-01-10,400,0,0,0,960,0
        Upstream,2026-01-10,200,0,0,0,480,0
        Weir,2026-01-01,200,0,0,0,480,0
        Weir,2026-01-02,200.104,0,0,0,480.2496,0
        Weir,2026-01-03,399.9998,0,0,0,959.99952,0
        Weir,2026-01-04,400,0,0,0,960,0
        Weir,2026-01-05,270,0,34.5,0,648,53.25
        Weir,2026-01-06,270,0,34.73,0,648,53.605
        """,
    )
    expect_csv("--mix Adit Upstream", [
      round_csv_header,
      `Adit,1,2026-01-10,20.000,20.000,0.00,,first,,,,,,,,,,,`,
      `Upstream,1,2026-01-10,10.000,10.000,0.00,,second,,,,,,,,,,,`,
      `Weir,1,2026-01-01,10.000,10.000,0.00,,,0.0,0.00,,2026-01-10,2026-01-10,0.000,0.000,0.000,0.000,0.000,0.000`,
      `Weir,2,2026-01-02,10.005,10.005,0.00,,,0.052,0.00,,2026-01-10,2026-01-10,0.000,0.000,0.000,0.000,0.000,0.000`,
      `Weir,3,2026-01-03,20.000,20.000,0.00,,,99.9999,0.00,,2026-01-10,2026-01-10,0.000,0.000,0.000,0.000,0.000,0.000`,
      `Weir,4,2026-01-04,20.000,20.000,0.00,,,100.0,0.00,,2026-01-10,2026-01-10,0.000,0.000,0.000,0.000,0.000,0.000`,
      `Weir,5,2026-01-05,15.000,15.000,0.00,,,35.0,10.00,Na,2026-01-10,2026-01-10,0.000,0.000,34.500,0.000,0.000,53.250`,
      `Weir,6,2026-01-06,15.010,15.010,0.00,No share: the fit is poor,,,10.06,Na,2026-01-10,2026-01-10,,,,,,`,
    ])
  })
}

test "sources that are 8% apart give a share only if the misfit limit is below 8%" with scenarios {
  with_tool(() => {
    write_inputs(
      round_ions,
      header + """
        East brook,2026-01-10,108,19.2,69,329.4,76.8,106.5
        West brook,2026-01-10,100,24,69,305,96,106.5
        Weir,2026-01-10,104,21.6,69,317.2,86.4,106.5
        """,
    )
    (option, verdict) = each(
      ("", "No share: the sources are too alike"),
      ("--max-misfit 8", "No share: the sources are too alike"),
      ("--max-misfit 7.99", "50.0%"),
    )
    svg = piper("--mix 'East brook' 'West brook' {option}").stdout
    expect readback.rows(svg)[6].cells[4] == verdict
  })
}

test "a share that's out of range has the nearer source's misfit, and still no changes"
    with scenarios {
  with_tool(() => {
    write_inputs(
      round_ions,
      header + """
        Adit,2026-01-10,0,120,0,0,480,0
        Upstream,2026-01-10,20,0,0,61,0,0
        Salt,2026-01-10,40,0,207,122,0,319.5
        Brook,2026-01-10,20.4,0,0,62.83,0,0
        Brine,2026-01-10,0,144,690,0,624,1029.5
        """,
    )
    expect_csv("--mix Adit Upstream", [
      round_csv_header,
      `Adit,1,2026-01-10,10.000,10.000,0.00,,first,,,,,,,,,,,`,
      `Upstream,1,2026-01-10,1.000,1.000,0.00,,second,,,,,,,,,,,`,
      `Salt,1,2026-01-10,11.000,11.000,0.00,No share: it would be below 0%,,,90.91,Na,2026-01-10,2026-01-10,,,,,,`,
      `Brook,1,2026-01-10,1.020,1.030,-0.49,No share: it would be below 0%,,,2.44,HCO3,2026-01-10,2026-01-10,,,,,,`,
      `Brine,1,2026-01-10,42.000,42.000,0.00,No share: it would be above 100%,,,76.20,Na,2026-01-10,2026-01-10,,,,,,`,
    ])
    expect readback.rows(piper("--mix Adit Upstream").stdout)[6].cells[4..6]
      == ["No share: it would be below 0%", "90.91%"]
  })
}

test "the table says whose share it shows, though the sources' names begin alike" with scenarios {
  with_tool(() => {
    write_inputs(
      round_ions,
      header + """
        Nant y Bai tailings bypass,2026-01-10,20,0,23,61,0,35.5
        Nant y Bai tailings seep,2026-01-10,110,60,23,30.5,480,35.5
        Weir,2026-01-10,42.5,15,23,53.375,120,35.5
        """,
    )
    options = "--mix 'Nant y Bai tailings seep' 'Nant y Bai tailings bypass' --max-misfit 100"
    expect row_texts(piper(options).stdout) == [
      "Date | + meq/L | − meq/L | Imbalance | Share of the water from the first source | Misfit | Sources sampled on",
      "Nant y Bai tailings bypass (second source)",
      "1 | 2026-01-10 | 2.000 | 2.000 | 0.00%",
      "Nant y Bai tailings seep (first source)",
      "1 | 2026-01-10 | 11.500 | 11.500 | 0.00%",
      "Weir",
      "1 | 2026-01-10 | 4.375 | 4.375 | 0.00% | 25.0% | 0.00% | 2026-01-10 and 2026-01-10",
    ]
  })
}
