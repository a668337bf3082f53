// The table as --csv writes it.
import server/scenarios { write_file }
import ../fixtures { csv_header, header }
import ./inputs { iron_csv_header, iron_header, iron_ions, reacted_rows, unit_rows }
import ./tool { expect_csv, piper, with_tool, write_inputs }

test "--csv lists every sample in the table's order, with its number and its warning"
    with scenarios {
  with_tool(() => {
    write_inputs(
      iron_ions,
      iron_header
        + [
          `"Weir, ""old"" gauge",2026-03-01,80,24,46,0,183,144,35.5`,
          `Seep,2026-01-10,60,12,23,0,244,28.8,17.75`,
          `"Weir, ""old"" gauge",2026-02-01,80,,46,,183,144,35.5`,
          `"WEIR, ""old"" gauge",2026-01-10,80,24,34.5,0,183,144,35.5`,
        ].join("\n"),
    )
    expect_csv("", [
      csv_header,
      `"Weir, ""old"" gauge",1,2026-01-10,7.500,7.000,3.45,`,
      `"Weir, ""old"" gauge",2,2026-02-01,,,,"Incomplete, so not plotted: no value for Mg, Fe"`,
      `"Weir, ""old"" gauge",3,2026-03-01,8.000,7.000,6.67,Flagged: its charges disagree by more than 5%`,
      `Seep,1,2026-01-10,5.000,5.100,-1.00,`,
    ])
  })
}

test "the CSV gives each reason for no share, and leaves empty what doesn't apply" with scenarios {
  with_tool(() => {
    write_inputs(
      iron_ions,
      iron_header + """
        Weir,2026-01-01,85,24,28.75,42,91.5,258,22.1875
        Weir,2026-01-02,85,24,28.75,,91.5,258,22.1875
        Weir,2026-01-03,60,0,23,0,213.5,<1,17.75
        Weir,2026-01-04,60,10.8,23,0,244,19.2,17.75
        Weir,2026-01-05,160,72,46,168,0,1008,35.5
        Weir,2026-01-06,65,19.08,24.15,0,244,66.96,18.6375
        Weir,2026-01-07,60.5,12.24,69.115,0,244,28.68,88.83875
        Adit,2026-01-10,160,60,46,168,0,960,35.5
        Adit,2026-01-07,160,60,46,0,0,960,35.5
        Upstream,2026-01-10,60,12,23,<0.1,244,24,17.75
        """,
    )
    expect_csv("--mix Adit Upstream --tracer SO4 --tracer Mg", [
      iron_csv_header,
      `Weir,1,2026-01-01,9.000,7.500,9.10,Flagged: its charges disagree by more than 5%,,,,,,,,,,,,,`,
      `Weir,2,2026-01-02,,,,"Incomplete, so not plotted: no value for Fe",,,,,,,,,,,,,`,
      `Weir,3,2026-01-03,4.000,4.000,0.00,No share: it has none of the tracers,,,,,2026-01-10,2026-01-10,,,,,,,`,
      `Weir,4,2026-01-04,4.900,4.900,0.00,No share: it would be below 0%,,,15.39,Mg,2026-01-10,2026-01-10,,,,,,,`,
      `Weir,5,2026-01-05,22.000,22.000,0.00,No share: it would be above 100%,,,7.41,Mg,2026-01-10,2026-01-10,,,,,,,`,
      `Weir,6,2026-01-06,5.890,5.920,-0.26,No share: the fit is poor,,,15.75,Mg,2026-01-10,2026-01-10,,,,,,,`,
      `Weir,7,2026-01-07,7.050,7.100,-0.36,,,0.50,0.00,,2026-01-10,2026-01-10,0.000,0.000,46.000,-0.840,1.220,0.000,71.000`,
      `Adit,1,2026-01-07,15.000,21.000,-16.67,Flagged: its charges disagree by more than 5%,first,,,,,,,,,,,,`,
      `Adit,2,2026-01-10,21.000,21.000,0.00,,first,,,,,,,,,,,,`,
      `Upstream,1,2026-01-10,5.000,5.000,0.00,,second,,,,,,,,,,,,`,
    ])
  })
}

test "without tracers, the CSV names the ion that spoils a fit" with scenarios {
  with_tool(() => {
    write_inputs(
      iron_ions,
      "{iron_header}{reacted_rows}\nBridge,2026-01-10,110,36,34.5,84,122,492,26.625",
    )
    expect_csv("--mix Adit Upstream", [
      iron_csv_header,
      `Adit,1,2026-01-10,21.000,21.000,0.00,,first,,,,,,,,,,,,`,
      `Upstream,1,2026-01-10,5.000,5.000,0.00,,second,,,,,,,,,,,,`,
      `Weir,1,2026-01-10,7.500,7.500,0.00,No share: the fit is poor,,,21.19,HCO3,2026-01-10,2026-01-10,,,,,,,`,
      `Bridge,1,2026-01-10,13.000,13.000,0.00,,,50.0,0.00,,2026-01-10,2026-01-10,0.000,0.000,0.000,0.000,0.000,0.000,0.000`,
    ])
  })
}

test "a name that looks like a formula can be pinned, and goes into the CSV unaltered"
    with scenarios {
  with_tool(() => {
    name = each("-120 m level", "=Adit")
    write_file("in.csv", header + unit_rows.replace("Adit", name))
    result = piper("--mix '{name}' Spring --pin '{name}' 2026-01-10 --csv")
    expect result.exit_code == 0 and result.stdout.lines()[1].starts_with("{name},1,2026-01-10,")
  })
}
