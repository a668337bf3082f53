// Sources that --pin takes from one day.
import server/scenarios { CommandResult, write_file }
import ../fixtures { header }
import ../readback { row_texts }
import ./inputs { iron_csv_header, iron_header, iron_ions, round_csv_header, round_ions, unit_rows }
import ./tool { expect_csv, piper, refusal, with_tool, write_inputs }

// The second sample from upstream was taken after road salting.
const salted_rows = """
  Adit,2026-01-10,160,60,46,168,0,960,35.5
  Upstream,2025-10-10,60,12,23,0,244,24,17.75
  Upstream,2026-01-10,60,12,115,0,244,24,159.75
  Weir,2025-10-12,85,24,28.75,42,183,258,22.1875
  Weir,2026-01-24,110,36,34.5,84,122,492,26.625
  """

test "--pin needs --mix, a source that has no pin yet, and a real date" with scenarios {
  with_tool(() => {
    write_inputs(iron_ions, iron_header + salted_rows)
    mix = "--mix Adit Upstream"
    (options, complaint) = each(
      ("--pin Upstream 2025-10-10", "--pin needs --mix"),
      ("{mix} --pin Weir 2025-10-12", "--pin needs one of the two sites after --mix"),
      ("{mix} --pin Upstream 2025-10-10 --pin upstream 2026-01-10", "twice for one source"),
      ("{mix} --pin Adit 2026-01-10 --pin Adit 2026-01-10", "twice for one source"),
      ("{mix} --pin Upstream 2026-02-30", "--pin must be a date"),
      ("{mix} --pin Upstream 2026-1-10", "--pin must be a date"),
      ("{mix} --pin Upstream", "--pin"),
    )
    result = piper("{options} {each("", "--csv")}")
    expect result.exit_code == 2 and result.stdout == "" and result.stderr.contains(complaint)
  })
}

test "a pin needs a complete sample from its day" with scenarios {
  with_tool(() => {
    write_inputs(
      iron_ions,
      iron_header + """
        Adit,2026-01-10,160,60,46,168,0,960,35.5
        Upstream,2025-10-10,60,,23,0,244,24,17.75
        Upstream,2025-10-11,60,12,23,0,244,24,17.75
        Weir,2025-10-10,85,24,28.75,42,183,258,22.1875
        """,
    )
    day = each("2025-10-10", "2025-10-12")
    expect piper("--mix Adit Upstream --pin Upstream {day} {each("", "--csv")}")
      == refusal(1, "--pin: 'Upstream' has no complete sample from {day}")
  })
}

test "--pin takes a source from one day, though another is nearer" with scenarios {
  with_tool(() => {
    write_inputs(iron_ions, iron_header + salted_rows)
    expect_csv("--mix Adit Upstream --pin Upstream 2025-10-10", [
      iron_csv_header,
      `Adit,1,2026-01-10,21.000,21.000,0.00,,first,,,,,,,,,,,,`,
      `Upstream,1,2025-10-10,5.000,5.000,0.00,,second,,,,,,,,,,,,`,
      `Upstream,2,2026-01-10,9.000,9.000,0.00,,second,,,,,,,,,,,,`,
      `Weir,1,2025-10-12,9.000,9.000,0.00,,,25.0,0.00,,2026-01-10,2025-10-10,0.000,0.000,0.000,0.000,0.000,0.000,0.000`,
      `Weir,2,2026-01-24,13.000,13.000,0.00,,,50.0,0.00,,2026-01-10,2025-10-10,0.000,0.000,0.000,0.000,0.000,0.000,0.000`,
    ])
  })
}

test "--pin changes the figure's shares and mixing lines, and no mark or link" with scenarios {
  with_tool(() => {
    write_inputs(iron_ions, iron_header + salted_rows)
    plain = piper("--mix Adit Upstream").stdout
    expect readback.rows(plain)[8].cells[4] == "No share: the fit is poor"
    expect readback.mixing_lines(plain).size == 12
    expect piper("--mix Adit Upstream --pin Upstream 2025-10-10 -o out.svg") == CommandResult {}
    svg = scenarios.read_file("out.svg") else panic("it was saved")
    expect readback.marks(svg) == readback.marks(plain)
    expect readback.tracks(svg) == readback.tracks(plain)
    expect row_texts(svg)
      == row_texts(plain)[..7] + [
        "1 | 2025-10-12 | 9.000 | 9.000 | 0.00% | 25.0% | 0.00% | 2026-01-10 and 2025-10-10",
        "2 | 2026-01-24 | 13.000 | 13.000 | 0.00% | 50.0% | 0.00% | 2026-01-10 and 2025-10-10",
      ]

    // Each panel has one line, from the adit's mark to that of the pinned sample.
    plotted = readback.plotted(svg)
    ends = List.filled_by(6, end => plotted[end % 2].marks[end / 2].at)
    expect readback.are_at(readback.mixing_lines(svg), ends)
  })
}

test "both sources can be pinned, in either order, and with tracers" with scenarios {
  with_tool(() => {
    write_inputs(
      iron_ions,
      iron_header + """
        Main adit,2025-04-10,160,60,46,168,0,960,35.5
        Main adit,2026-01-10,80,30,23,84,0,480,17.75
        Upstream,2025-10-10,60,12,23,0,244,24,17.75
        Upstream,2026-01-10,60,12,115,0,244,24,159.75
        Weir,2026-01-10,85,24,28.75,0,91.5,258,22.1875
        """,
    )
    (adit, upstream) = ("--pin 'main  adit' 2025-04-10", "--pin UPSTREAM 2025-10-10")
    pins = each("{upstream} {adit}", "{adit} {upstream}")
    expect_csv("--mix 'Main adit' Upstream {pins} --tracer SO4 --tracer Cl", [
      iron_csv_header,
      `Main adit,1,2025-04-10,21.000,21.000,0.00,,first,,,,,,,,,,,,`,
      `Main adit,2,2026-01-10,10.500,10.500,0.00,,first,,,,,,,,,,,,`,
      `Upstream,1,2025-10-10,5.000,5.000,0.00,,second,,,,,,,,,,,,`,
      `Upstream,2,2026-01-10,9.000,9.000,0.00,,second,,,,,,,,,,,,`,
      `Weir,1,2026-01-10,7.500,7.500,0.00,,,25.0,0.00,,2025-04-10,2025-10-10,0.000,0.000,0.000,-42.000,-91.500,0.000,0.000`,
    ])
  })
}

test "a pin takes the day's first complete sample, and the other source goes by date"
    with scenarios {
  with_tool(() => {
    write_inputs(
      iron_ions,
      iron_header + """
        Adit,2026-01-10,160,,46,168,0,960,35.5
        Adit,2026-03-01,80,30,23,84,0,480,17.75
        Adit,2026-01-10,160,60,46,168,0,960,35.5
        Adit,2026-01-10,80,30,23,84,0,480,17.75
        Upstream,2025-10-10,60,12,23,0,244,24,17.75
        Upstream,2026-03-01,60,12,23,0,244,24,17.75
        Weir,2025-10-10,110,36,34.5,84,122,492,26.625
        Weir,2026-03-01,85,24,28.75,42,183,258,22.1875
        """,
    )
    expect_csv("--mix Adit Upstream --pin Adit 2026-01-10", [
      iron_csv_header,
      `Adit,1,2026-01-10,,,,"Incomplete, so not plotted: no value for Mg",first,,,,,,,,,,,,`,
      `Adit,2,2026-01-10,21.000,21.000,0.00,,first,,,,,,,,,,,,`,
      `Adit,3,2026-01-10,10.500,10.500,0.00,,first,,,,,,,,,,,,`,
      `Adit,4,2026-03-01,10.500,10.500,0.00,,first,,,,,,,,,,,,`,
      `Upstream,1,2025-10-10,5.000,5.000,0.00,,second,,,,,,,,,,,,`,
      `Upstream,2,2026-03-01,5.000,5.000,0.00,,second,,,,,,,,,,,,`,
      `Weir,1,2025-10-10,13.000,13.000,0.00,,,50.0,0.00,,2026-01-10,2025-10-10,0.000,0.000,0.000,0.000,0.000,0.000,0.000`,
      `Weir,2,2026-03-01,9.000,9.000,0.00,,,25.0,0.00,,2026-01-10,2026-03-01,0.000,0.000,0.000,0.000,0.000,0.000,0.000`,
    ])
  })
}

test "a pin never makes a flagged sample stand for its source" with scenarios {
  with_tool(() => {
    flagged = "Adit,2025-01-10,8,10,2,0,22,1\n"
    write_file("in.csv", header + flagged + unit_rows)
    options = "--mix Adit Spring --pin Adit 2025-01-10"
    expect piper(options)
      == refusal(1, "--pin: every complete sample from 'Adit' on 2025-01-10 is flagged")
    expect row_texts(piper("{options} --tolerance 7").stdout)[7]
      .ends_with("| 2025-01-10 and 2026-01-10")

    write_file("in.csv", "{header}{flagged}{unit_rows}\nAdit,2025-01-10,4.7,5.2,1.1,0.8,9.6,0.6")
    expect row_texts(piper(options).stdout)[8]
      == "1 | 2026-01-10 | 6.500 | 6.500 | 0.00% | 50.0% | 0.00% | 2025-01-10 and 2026-01-10"
  })
}

test "a pin passes over a flagged sample to the day's next one" with scenarios {
  with_tool(() => {
    write_inputs(
      round_ions,
      header + """
        Adit,2025-04-10,280,60,46,0,1200,35.5
        Adit,2025-04-10,280,60,46,0,960,35.5
        Adit,2026-01-10,140,30,23,0,480,17.75
        Upstream,2026-01-10,60,12,23,244,24,17.75
        Weir,2026-01-10,115,24,28.75,183,258,22.1875
        """,
    )
    expect_csv("--mix Adit Upstream --pin Adit 2025-04-10", [
      round_csv_header,
      `Adit,1,2025-04-10,21.000,26.000,-10.64,Flagged: its charges disagree by more than 5%,first,,,,,,,,,,,`,
      `Adit,2,2025-04-10,21.000,21.000,0.00,,first,,,,,,,,,,,`,
      `Adit,3,2026-01-10,10.500,10.500,0.00,,first,,,,,,,,,,,`,
      `Upstream,1,2026-01-10,5.000,5.000,0.00,,second,,,,,,,,,,,`,
      `Weir,1,2026-01-10,9.000,9.000,0.00,,,25.0,0.00,,2025-04-10,2026-01-10,0.000,0.000,0.000,0.000,0.000,0.000`,
    ])
  })
}

test "a pin on a flagged sample doesn't fall back on another day" with scenarios {
  with_tool(() => {
    write_inputs(
      round_ions,
      header + """
        Adit,2025-04-10,280,60,46,0,1200,35.5
        Adit,2026-01-10,280,60,46,0,960,35.5
        Upstream,2026-01-10,60,12,23,244,24,17.75
        Weir,2026-01-10,115,24,28.75,183,258,22.1875
        """,
    )
    expect piper("--mix Adit Upstream --pin Adit 2025-04-10 --csv")
      == refusal(1, "--pin: every complete sample from 'Adit' on 2025-04-10 is flagged")
  })
}
