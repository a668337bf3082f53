// The legends on each side of the diamond: the sites at the left, and the key at the right.
import markup
import ./canvas { Pixel, Place, margin, width }
import ./mixing { Mixing }
import ./piper { Look }
import ./survey { Site }
import ./symbols { draw_mark, grey }
import ./water { Percent }
import ./wording { limit_in_percent }

const top = 130
const spacing = 27
const key_left = 790
const room_for_sites = 12
const label_indent = 44

fn line_y(line: Int) -> Int { top + spacing * (line + 1) }

// The diamond and its axis's label slope in toward the legend, so each line has less room.
fn name_place(line: Int) -> Place { Place(:body, 370 - 16 * line, columns: 28) }

// The rest of a line in the key, after these words.
fn key_place(words: Str, columns: Int) -> Place {
  Place(:body, width - margin - key_left - label_indent, columns).beside(words)
}

fn entry(left: Int, line: Int, symbol: Html, label: Html) -> Html {
  "{symbol}<text x='{left + label_indent}' y='{line_y(line) + 4}'>{label}</text>\n"
}

fn mark_entry(left: Int, line: Int, look: Look, label: Html) -> Html {
  entry(left, line, draw_mark(look, Pixel(left + 16, line_y(line))), label)
}

pub fn draw_sites(sites: [Site]) -> Html {
  // Each line has one site's symbol beside that same site's name.
  claim before mark_entry(_, line, look, label) {
    line == mark_entry.calls.size
      and look.site == line
      and not look.is_flagged
      and line < sites.size
      and identical(label, name_place(line).fitted(sites[line].name))
  }

  claim if succeeds { mark_entry.calls.size == min(sites.size, 12) }

  var entries = List<Html>()
  for index, site in sites.first_items(room_for_sites) {
    look = Look { site: index, number: 1, is_flagged: false }
    entries.push(mark_entry(margin, index, look, name_place(index).fitted(site.name)))
  }

  if sites.size > room_for_sites {
    entries.push(
      entry(margin, room_for_sites, "", "and {sites.size - room_for_sites} more, listed below")
    )
  }

  "<text class='heading' x='{margin}' y='{top}'>Sites</text>\n{entries}"
}

pub fn draw_key(tolerance: Percent) -> Html {
  plain = Look { site: grey, number: 2, is_flagged: false }
  flagged = Look { ..plain, is_flagged: true }
  link = symbols.draw_track(grey, [Pixel(key_left, line_y(1)), Pixel(key_left + 32, line_y(1))])
  entries: List<Html> = [
    mark_entry(key_left, 0, plain, "A site's second sample"),
    entry(key_left, 1, link, "From one sample to the next"),
    mark_entry(key_left, 2, flagged, "Flagged: imbalance over {limit_in_percent(tolerance)}%"),
  ]
  "<text class='heading' x='{key_left}' y='{top}'>Key</text>\n{entries}"
}

// Goes on below `draw_key`.
pub fn draw_mixing_key(mix: Mixing) -> Html {
  line: Html = "<path class='mixing' d='M{key_left + 3},{line_y(3)}h26'/>"
  Html.join([
    entry(key_left, 3, line, "Blends of {key_place("Blends of ", 22).fitted(mix.first.name)}"),
    key_note(line_y(3) + 22, "and {key_place("and ", 26).fitted(mix.second.name)}"),
    key_note(line_y(3) + 46, "A share needs a misfit"),
    key_note(line_y(3) + 64, "of at most {limit_in_percent(mix.max_misfit)}%"),
  ])
}

fn key_note(y: Int, text: Html) -> Html {
  "<text x='{key_left + label_indent}' y='{y}'>{text}</text>"
}
