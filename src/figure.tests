// Checks the finished SVG, from the text of the two files.
import random
import ./fixtures { Choices, between, header, svg_from, unit_ions }
import ./readback { number }

const mixed = Choices { mix: ("Adit", "Spring") }

// A model in plain floats and page coordinates, which shares no code with the program. A water is
// its meq/L of Ca, Mg, Na, HCO3, SO4 and Cl.

const real_ions = """
  ion,mass,charge
  Ca,40.078,2
  Mg,24.305,2
  Na,22.99,1
  HCO3,61.017,-1
  SO4,96.06,-2
  Cl,35.453,-1
  """

const grams_per_equivalent = [20.039, 12.1525, 22.99, 61.017, 48.03, 35.453]
const adit = [8.0, 10.0, 2.0, 0.0, 19.0, 1.0]
const spring = [1.4, 0.4, 0.2, 1.6, 0.2, 0.2]

fn csv_row(site: Str, meq: [F64]) -> Text {
  cells = List.filled_by(6, i => "{meq[i] * grams_per_equivalent[i]}")
  "{site},2026-01-01,{cells.join(",")}\n"
}

// The x and y of each of the three marks.
fn model_places(meq: [F64]) -> [F64; 6] {
  slope = 3.0.sqrt()
  (positive, negative) = (meq[..3].sum(), meq[3..].sum())
  x1 = 88.0 + 420.0 * (meq[2] + meq[1] / 2.0) / positive
  h1 = 210.0 * slope * meq[1] / positive
  x2 = 592.0 + 420.0 * (meq[5] + meq[4] / 2.0) / negative
  h2 = 210.0 * slope * meq[4] / negative
  x3 = (x1 + x2) / 2.0 + (h2 - h1) / (2.0 * slope)
  [x1, 900.0 - h1, x2, 900.0 - h2, x3, 900.0 - h1 - slope * (x3 - x1)]
}

fn model_misfit(meq: [F64], share: F64) -> F64 {
  errors = List.filled_by(6, i => (share * adit[i] + (1.0 - share) * spring[i] - meq[i]).abs())
  errors.sum() / meq.sum()
}

// Finds the least squares by narrowing in on them.
fn model_share(meq: [F64]) -> F64 {
  var low = -5.0, high = 5.0
  for _ in 0..100 {
    tries = [(2.0 * low + high) / 3.0, (low + 2.0 * high) / 3.0]
    squares = tries.map(share => {
      List.filled_by(6, i => (share * adit[i] + (1.0 - share) * spring[i] - meq[i]).powi(2)).sum()
    })

    if squares[0] < squares[1] { high = tries[1] } else { low = tries[0] }
  }

  low
}

test "the marks, flags and shares match the model" {
  var rng = random.new(1), outcomes = Set<Text>()
  for _ in 0..300 {
    // A blend that may be diluted or concentrated, and is measured with errors of up to 15%.
    part = rng.float().powi(3)
    strength = 0.5 + rng.float() * 1.5
    meq = List.filled_by(6, i => {
      (part * adit[i] + (1.0 - part) * spring[i]) * strength * (0.85 + 0.3 * rng.float())
    })

    svg = svg_from(
      real_ions,
      header + csv_row("Weir", meq) + csv_row("Adit", adit) + csv_row("Spring", spring),
      mixed,
    )

    marks = between(svg, "<g class='sample'>", "\n")[0]
    places =
      between(marks, "translate(", ")").flat_map(place => place.split(',').map(n => number(n)))
    expect places.size == 6
    for i, expected in model_places(meq) { expect (places[i] - expected).abs() < 0.01 }

    is_flagged = (meq[..3].sum() - meq[3..].sum()).abs() / meq.sum() > 0.05
    expect marks.count("class='flag'") == if is_flagged { 3 } else { 0 }

    share = model_share(meq)
    verdict = readback.rows(svg)[2].cells[4]
    if is_flagged {
      expect verdict.starts_with("Flagged")
    } else if share < 0.0 {
      expect verdict == "No share: it would be below 0%"
    } else if share > 1.0 {
      expect verdict == "No share: it would be above 100%"
    } else if model_misfit(meq, share) > 0.1 {
      expect verdict == "No share: the fit is poor"
    } else {
      expect (number(verdict) - 100.0 * share).abs() < 0.051  // It's shown to 0.1%.
    }

    outcomes.add(if verdict.contains(":") { verdict } else { "a share" })
  }

  expect outcomes.size == 5  // Each of the branches above was reached.
}

test "names can't add markup to the figure" {
  name = "<g class='sample'>&"
  rows = "{name},2026-01-01,1,1,1,1,1,1,1\nSpring,2026-01-01,2,2,2,2,2,2,1"
  svg = svg_from("{unit_ions}<script>,99,1", header.replace("\n", ",<script>\n") + rows, Choices {
    mix: (name, "Spring"),
  })

  expect svg.count("<g class='sample'>") == 2 and not svg.contains("<script")
}

test "damaged input is drawn or refused, and never crashes" (
  position: u16,
  replacement: Text,
  is_in_ions: Bool,
) {
  samples = header
    + csv_row("Adit", adit)
    + csv_row("Spring", spring)
    + "Weir,2026-02-01,60,34,15,73,235,14\n"
    + "Weir,2026-03-01,60,,<1,73,235,14\n"
  original = if is_in_ions { real_ions } else { samples[..] }
  at = Int(position) % original.size
  damaged = "{original[..at]}{replacement}{original[at + 1..]}"
  ion_file: Str = if is_in_ions { damaged } else { real_ions }
  sample_file: Str = if is_in_ions { samples } else { damaged }
  svg = svg_from(ion_file, sample_file, mixed) catch _ { return }
  expect svg.ends_with("</svg>\n")
  expect between(svg, "transform='", "'").all(transform => not transform.contains("NaN"))
}

// Without its rule, a flag's ring or a link would be a black patch over the marks.
test "every class that the figure uses is in its style sheet" {
  flagged = "Weir,2026-02-01,60,34,15,73,900,14\n"
  rows = csv_row("Adit", adit) + csv_row("Spring", spring) + csv_row("Weir", spring) + flagged
  svg = svg_from(real_ions, header + rows, mixed)
  rules = between(svg, "<style>", "</style>").join("")
  for name in between(svg, "class='", "'")
      .flat_map(names => names.words().map(name => Text(name))) {
    expect name is "row" | "sample" or rules.contains("  .{name} ")
  }
}
