// Checks that the white space in a name never matters, wherever the name is written.
import random { Rng }
import ./fixtures { survey_of }
import ./ions
import ./mixing { Mixing }
import ./model { random_survey, sources }
import ./sheet { Mistake }
import ./survey

// All that Unicode counts as white space.
const spaces = " \t\n\u{b}\u{c}\r\u{85}\u{a0}\u{1680}\u{2028}\u{2029}\u{202f}\u{205f}\u{3000}"
  + "\u{2000}\u{2001}\u{2002}\u{2003}\u{2004}\u{2005}\u{2006}\u{2007}\u{2008}\u{2009}\u{200a}"

// Replaces each space by its own run of white space.
fn respaced(edit rng: Rng, name: Str) -> Text {
  choices = spaces.char_list()
  var text = ""
  for c in name.chars {
    if c != ' ' {
      text.push_char(c)
      continue
    }

    for _ in 0..=rng.below(3) { text.push_char(choices[rng.below(choices.size)]) }
  }

  text
}

// Quotes the cells, so that they can hold line breaks.
fn respaced_file(edit rng: Rng, file: Str) -> Text {
  lines = file.lines().map(line => line.split(',').map(cell => "\"{cell}\"").join(","))
  respaced(edit rng, lines.join("\n"))
}

test "the white space in names changes no sample's site, and no share" (seed: u32) {
  var given = random_survey(seed), rng = random.new(seed)
  for edit ion in given.ions { ion.name = "Total dissolved {ion.name}" }
  plain = survey.parse(given.sample_file(), ions.parse(given.ion_file()))
  found = survey.parse(
    respaced_file(edit rng, given.sample_file()),
    ions.parse(respaced_file(edit rng, given.ion_file())),
  )
  expect found.sites.size == given.sites().size and found.unused_columns.is_empty()
  for at, site in found.sites {
    expect site.samples.map(sample => sample.date)
      == given.history(given.sites()[at]).map(visit => visit.date)
  }

  if not given.can_mix() { return }
  names = (respaced(edit rng, sources[0]), respaced(edit rng, sources[1]))
  mix = Mixing(found.sites, names, 100, 25)
  plain_mix = Mixing(plain.sites, (sources[0], sources[1]), 100, 25)
  expect (mix.first.site, mix.second.site) == (plain_mix.first.site, plain_mix.second.site)
  for at, site in found.sites {
    expect site.samples.map(sample => mix.estimate(sample))
      == plain.sites[at].samples.map(sample => plain_mix.estimate(sample))
  }
}

test "names are one site only if they have the same words, and it's shown as first spelled" (
  gaps: List<[Bool; 3]>,
  seed: u32,
) {
  var rng = random.new(seed), rows = "", first_spellings = Map<Text, Text>()
  for has_gap in gaps + [[true, true, true]] {
    plain = "a" + has_gap.map(is_gap => if is_gap { " b" } else { "b" }).join("")
    name = respaced(edit rng, plain)
    _ = first_spellings.get_or_insert(plain, name)
    rows.add("\"{name}\",2026-01-01,1,1,1,1,1,1\n")
  }

  expect survey_of(rows).sites.map(site => site.name) == first_spellings.values()
}

test "an ion or a column can't be listed twice by changing its white space" (seed: u32) {
  var rng = random.new(seed)
  twice = respaced_file(edit rng, "ion,mass,charge\nTotal Fe,56,2\nTotal Fe,56,2")
  expect ions.parse(twice) fails Mistake { message, .. } and message.ends_with("is listed twice")
  expect sheet.open(respaced_file(edit rng, "Total Fe,Total Fe")) fails Mistake {
    message: "two columns have the same name",
    ..,
  }
}
