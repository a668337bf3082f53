// Runs the real main on a simulated machine.
import server/scenarios { CommandResult, run_command, write_file }
import ../fixtures { header, unit_ions }
import ../main
import ./inputs { unit_rows }

// The machine starts with `unit_ions` in ions.csv, and `unit_rows` in in.csv.
pub fn with_tool(scene: fn()) {
  samples = header + unit_rows
  scenarios.run(
    main.main,
    autostart: false,
    files: [("ions.csv", unit_ions), ("in.csv", samples)],
    scene,
  )
}

pub fn write_inputs(ion_text: Str, sample_text: Str) {
  write_file("ions.csv", ion_text)
  write_file("in.csv", sample_text)
}

pub fn piper(options: Str = "") -> CommandResult { run_command("in.csv --ions ions.csv {options}") }

pub fn refusal(exit_code: Int, message: Str) -> CommandResult {
  CommandResult { exit_code, stderr: "piper: {message}\n" }
}

// Compares what --csv gives with the whole of these lines, as it's printed and as it's saved.
pub fn expect_csv(options: Str, lines: [Str]) {
  expected = lines.join("\n") + "\n"
  expect piper("{options} --csv") == CommandResult { stdout: expected }
  expect piper("{options} --csv -o out.csv") == CommandResult {}
  expect scenarios.read_file("out.csv") == expected
}
