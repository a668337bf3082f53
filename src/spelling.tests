// Checks that how a name is typed never matters, wherever the name is written.
import random { Rng }
import time
import ./fixtures { header, survey_of, unit_ions }
import ./ions
import ./mixing { Mixing }
import ./model { random_survey, sources }
import ./sheet { Mistake }
import ./source { Pin }
import ./survey
import ./tracers

// All that Unicode counts as white space.
const spaces = " \t\n\u{b}\u{c}\r\u{85}\u{a0}\u{1680}\u{2028}\u{2029}\u{202f}\u{205f}\u{3000}"
  + "\u{2000}\u{2001}\u{2002}\u{2003}\u{2004}\u{2005}\u{2006}\u{2007}\u{2008}\u{2009}\u{200a}"

// Replaces each space by its own run of white space.
fn respaced(edit rng: Rng, name: Str) -> Text {
  choices = spaces.char_list()
  var text = ""
  for c in name.chars {
    if c != ' ' {
      text.push_char(c)
      continue
    }

    for _ in 0..=rng.below(3) { text.push_char(choices[rng.below(choices.size)]) }
  }

  text
}

// Quotes the cells, so that they can hold line breaks.
fn respaced_file(edit rng: Rng, file: Str) -> Text {
  lines = file.lines().map(line => line.split(',').map(cell => "\"{cell}\"").join(","))
  respaced(edit rng, lines.join("\n"))
}

test "the white space in names changes no sample's site, and no share" (seed: u32) {
  var given = random_survey(seed), rng = random.new(seed)
  for edit ion in given.ions { ion.name = "Total dissolved {ion.name}" }
  plain = survey.parse(given.sample_file(), ions.parse(given.ion_file()))
  found = survey.parse(
    respaced_file(edit rng, given.sample_file()),
    ions.parse(respaced_file(edit rng, given.ion_file())),
  )
  expect found.sites.size == given.sites().size and found.unused_columns.is_empty()
  for at, site in found.sites {
    expect site.samples.map(sample => sample.date)
      == given.history(given.sites()[at]).map(visit => visit.date)
  }

  if not given.can_mix() { return }
  names = (respaced(edit rng, sources[0]), respaced(edit rng, sources[1]))
  mix = Mixing(found.sites, names, 100, 25)
  plain_mix = Mixing(plain.sites, (sources[0], sources[1]), 100, 25)
  expect (mix.first.site, mix.second.site) == (plain_mix.first.site, plain_mix.second.site)

  // Each sample is estimated as if it were a further site's, so that the sources' are compared too.
  further = found.sites.size
  for at, site in found.sites {
    expect site.samples.map(sample => mix.estimate(further, sample))
      == plain.sites[at].samples.map(sample => plain_mix.estimate(further, sample))
  }
}

test "names are one site only if they have the same words, and it's shown as first spelled" (
  gaps: List<[Bool; 3]>,
  seed: u32,
) {
  var rng = random.new(seed), rows = "", first_spellings = Map<Text, Text>()
  for has_gap in gaps + [[true, true, true]] {
    plain = "a" + has_gap.map(is_gap => if is_gap { " b" } else { "b" }).join("")
    name = respaced(edit rng, plain)
    _ = first_spellings.get_or_insert(plain, name)
    rows.add("\"{name}\",2026-01-01,1,1,1,1,1,1\n")
  }

  expect survey_of(rows).sites.map(site => site.name) == first_spellings.values()
}

test "an ion or a column can't be listed twice by changing its white space" (seed: u32) {
  var rng = random.new(seed)
  twice = respaced_file(edit rng, "ion,mass,charge\nTotal Fe,56,2\nTotal Fe,56,2")
  expect ions.parse(twice) fails Mistake { message, .. } and message.ends_with("is listed twice")
  expect sheet.open(respaced_file(edit rng, "Total Fe,Total Fe")) fails Mistake {
    message: "two columns have the same name",
    ..,
  }
}

test "every letter matches its capital and its small form, with or without an accent" {
  for code in 0..0x20000 {
    letter = Char.of(u32(code)) else continue
    if not (unicode.is_upper(letter) or unicode.is_lower(letter)) { continue }
    for name in ["a{letter}", "{letter}a", "a{letter}\u{307}", "a{letter}\u{301}"] {
      // The capitals of ᾳ and its like are two letters, so a further accent lands on the wrong one.
      if unicode.nfd(name).contains("\u{345}") and not name.ends_with("a") and name != "a{letter}" {
        continue
      }

      for other in [unicode.upper(name), unicode.lower(name), unicode.nfd(name)] {
        expect name_key(other) == name_key(name)
      }
    }
  }
}

// A zero-width space and joiners, a soft hyphen, direction marks, a byte-order mark and others.
const invisibles = "\u{200b}\u{200c}\u{200d}\u{2060}\u{ad}\u{200e}\u{200f}\u{61c}\u{202a}\u{202c}"
  + "\u{2066}\u{2069}\u{feff}\u{34f}\u{180e}\u{3164}\u{fe0f}\u{fffb}\u{e0041}\u{1}\u{7f}\u{9d}"

// Writes each letter in either case, any i or apostrophe as any other, and adds invisible ones.
fn retyped(edit rng: Rng, name: Str) -> Text {
  var text = ""
  for c in (if rng.below(2) == 0 { unicode.nfd(name) } else { Text(name) }).chars {
    same: List<Text> = match c {
      'I' | 'i' | 'İ' | 'ı' => ["I", "i", "İ", "ı", "I\u{307}", "i\u{307}"]
      '\'' | '‘' | '’' => ["'", "‘", "’"]
      else => [unicode.upper("{c}"), unicode.lower("{c}")]
    }

    text.add(some_invisibles(edit rng) + same[rng.below(same.size)])
  }

  text + some_invisibles(edit rng)
}

fn some_invisibles(edit rng: Rng) -> Text {
  choices = invisibles.char_list()
  List.filled_by(rng.below(3), _ => "{choices[rng.below(choices.size)]}").join("")
}

// No two of these are the same name.
const different_names: List<Text> = [
  "Kızıl", "Weir", "Wéir", "Weír", "Weïr", "We ir", "Wеir", "Welr", "Miner's adit", "Miners adit",
  "Miner`s adit", "Miner′s adit", "Straße", "Πηγή", "ΠΗΓΗ", "Żyła", "Zyła", "Suối Lịch", "川",
]

test "however it's typed, a name is its own site and no other, and is shown as first spelled" (
  seed: u32,
) {
  var rng = random.new(seed), rows = ""
  first_spellings = different_names.map(name => retyped(edit rng, name))
  for name in first_spellings
      + different_names
      + different_names.map(name => retyped(edit rng, name)) {
    rows.add("{name},2026-01-01,1,1,1,1,1,1\n")
  }

  sites = survey_of(rows).sites
  expect sites.map(site => site.name) == first_spellings
  expect sites.all(site => site.samples.size == 3)

  at = 1 + rng.below(sites.size - 1)
  names = (retyped(edit rng, different_names[0]), retyped(edit rng, different_names[at]))
  mix = Mixing(sites, names, 5, 10)
  expect (mix.first.site, mix.second.site) == (0, at)

  day = time.Date { year: 2000, month: 1, day: 1 }
  pin = Pin { site: retyped(edit rng, different_names[at]), day }
  expect Mixing(sites, names, 5, 10, pins: [pin]) fails :no_complete_sample_on(_, _)
}

// Each row is in the corner that follows the last one's.
const named_ions: List<List<Text>> = [
  ["Calcium", "40", "2", ""],
  ["Calcium's rival", "24", "2", "Mg"],
  ["Sodium", "23", "1", ""],
  ["Total alkalinity", "50", "-1", ""],
  ["Bisulfate", "97", "-1", ""],
  ["Nitrite as CaCO3", "50", "-1", ""],
]

test "however they're typed, ions keep their corners and columns, and can be tracers" (seed: u32) {
  var rng = random.new(seed)
  var ion_file = retyped(edit rng, "ion,mass,charge,corner")
  for row in named_ions {
    ion_file.add("\n{retyped(edit rng, row[0])},{row[1]},{row[2]},{retyped(edit rng, row[3])}")
  }

  ion_table = ions.parse(ion_file)
  expect ion_table.map(ion => Int(ion.corner)) == [0, 1, 2, 3, 4, 5]

  heading = "site,date,{named_ions.map(row => row[0]).join(",")}"
  row = "Weir,2026-01-01,1,2,3,4,5,6"
  expect survey.parse("{retyped(edit rng, heading)}\n{row}", ion_table)
    == survey.parse("{heading}\n{row}", ion_table)
  expect tracers.find(ion_table, [1, 3].map(at => retyped(edit rng, named_ions[at][0])))
    == :named([1, 3])
}

test "a name with nothing visible in it is no name" (seed: u32) {
  var rng = random.new(seed)
  nothing = "\u{200b}{retyped(edit rng, " ")}"
  expect survey_of("{nothing},2026-01-01,1,1,1,1,1,1") fails Mistake {
    message: "the sample has no site",
    ..,
  }

  expect ions.parse("{unit_ions}{nothing},1,1") fails Mistake { message: "the ion has no name", .. }
}

test "a column that's left out keeps its own letters in the note" {
  file = "Sıcaklık,Sampler’s note,\u{200b},{header}9,dry,7,Weir,2026-01-01,1,1,1,1,1,1"
  expect survey.parse(file, ions.parse(unit_ions)).unused_columns
    == ["sıcaklık", "sampler’s note", "column 3 (no name)"]
}
