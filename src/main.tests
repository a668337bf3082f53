// The command's options, and how it saves what it makes. The tests in command/ have the rest.
import server/scenarios { CommandResult, check_all_or_nothing, run_command, write_file }
import ./fixtures { between, header }
import ./readback
import ./command/inputs { round_ions, unit_rows }
import ./command/tool { piper, refusal, with_tool, write_inputs }

test "the help names each option's values" with scenarios {
  with_tool(() => {
    help = run_command("--help").stdout
    expect help.contains("--mix SITE SITE") and help.contains("--max-misfit PERCENT")
    expect help.contains("--pin SITE DATE")
  })
}

test "the limits are 5% and 10% unless they're set" with scenarios {
  with_tool(() => {
    svg = piper("--mix Adit Spring").stdout
    expect svg.contains(">Flagged: imbalance over 5%<") and svg.contains(">of at most 10%<")
  })
}

test "--tolerance decides what's flagged" with scenarios {
  with_tool(() => {
    // A flag is on three marks and in the table, and the key has one of its own.
    expect piper().stdout.count("class='flag'") == 5
    expect piper("--tolerance 8.33").stdout.count("class='flag'") == 5
    expect piper("--tolerance 8.34").stdout.count("class='flag'") == 1
    expect piper("--tolerance {each("-1", "101", "x")}").exit_code == 2
  })
}

test "--title names the figure and heads it" with scenarios {
  with_tool(() => {
    (option, title) = each(("", "Piper diagram"), ("--title Carnon", "Carnon"))
    svg = piper(option).stdout
    expect between(svg, "<title>", "<")[0] == title
    expect between(svg, "<text class='title'", "/text>")[0].ends_with(">{title}<")
  })
}

test "a title and a source's name in capitals are cut short to fit the page" with scenarios {
  with_tool(() => {
    title = "MAMMOTH MINE WATER CHEMISTRY AND DOWNGRADIENT MONITORING ROUND NUMBER TWO"
    name = "WOODCHUCK BROOK BACKGROUND MONUMENT ABOVE MAMMOTH MINE ROAD AND OLD SMOKEHOUSE DAM "
      + "NEAR GOLD HARBOUR WYOMING"
    write_file("in.csv", header + unit_rows.replace("Spring", name))
    svg = piper("--mix Adit '{name}' --title '{title}'").stdout

    // The title's place ends in "NUMBER", and the name's before "NEAR".
    heading = between(svg, "<text class='title'", "</text>")[0]
    expect heading.ends_with("…<title>{title}</title>")
    expect heading.cut_text("…").0.contains("MONITORING ROUND")
    expect not heading.cut_text("…").0.contains("NUMB")

    source = readback.rows(svg)[3].cells[0]
    expect source.ends_with("… (second source)")
    expect source.contains("OLD SMOKE") and not source.contains("NEAR")
    expect svg.contains("…<title>{name}</title> (second source)")
  })
}

test "the figure is printed, or saved with --out" with scenarios {
  with_tool(() => {
    printed = piper()
    expect printed.exit_code == 0 and printed.stdout.starts_with("<svg ")
    expect printed.stdout.count("<g class='sample'>") == 4
    expect piper("-o out.svg") == CommandResult { stderr: printed.stderr }
    expect scenarios.read_file("out.svg") == printed.stdout
  })
}

test "the figure never replaces an input" with scenarios {
  with_tool(() => {
    expect piper("-o {each("in.csv", "./ions.csv")}") == refusal(2, "--out is one of the inputs")
  })
}

test "a figure that can't be saved is an error" with scenarios {
  with_tool(() => expect piper("-o missing/out.svg").exit_code == 3)
}

test "whatever fails, a saved figure is the old one or the new one" with scenarios {
  with_tool(() => {
    write_file("out.svg", "old")
    check_all_or_nothing("in.csv --ions ions.csv -o out.svg")
  })
}

test "the CSV never replaces an input, and one that can't be saved is an error" with scenarios {
  with_tool(() => {
    expect piper("--csv -o {each("in.csv", "./ions.csv")}")
      == refusal(2, "--out is one of the inputs")
    result = piper("--csv -o missing/out.csv")
    expect result.exit_code == 3 and result.stderr.starts_with("piper: couldn't write the CSV: ")
  })
}

test "an input that --out names by another path is left as it was" with scenarios {
  with_tool(() => {
    samples = "{header}Weir,2026-01-10,115,24,28.75,183,258,22.1875\n"
    write_inputs(round_ions, samples)
    expect piper("--csv -o ./in.csv") == refusal(2, "--out is one of the inputs")
    expect scenarios.read_file("in.csv") == samples
  })
}
