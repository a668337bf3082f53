// How wide text is in the figure's fonts. An SVG can't measure its own text without a script.
import unicode

// These are the sizes and weights in style.html. An axis's label is set as a heading.
pub table Font | size: Int | is_bold: Bool {
  body         | 13        | false
  heading      | 15        | true
  title        | 24        | true
}

// These fonts were drawn on a grid of eighteenths of their size. So a character's width is a number
// of those, and a text's width is in eighteenths of a pixel.
pub const units_per_pixel = 18

// It errs on the wide side.
pub fn Font.width_of(self, text: Str) -> Int {
  var sum = 0
  for c in text.chars {
    sum += (if @is_bold { bold_widths.get(c) } else { regular_widths.get(c) }) else guessed_width(c)
  }

  sum * @size
}

// A browser takes any other character from whichever font has it, so this allows it plenty.
fn guessed_width(c: Char) -> Int {
  if unicode.category(c) is :nonspacing_mark | :format { return 0 }
  if c is '\u{2070}'..='\u{208e}' { return 9 }  // Superscripts and subscripts, as in formulas.
  match unicode.script(c) {
    :hebrew | :thai => 15
    :arabic | :devanagari | :han | :hiragana | :katakana | :hangul => 18
    else => 25
  }
}

fn by_character(groups: [(Int, Str)]) -> Map<Char, Int> {
  var widths = Map<Char, Int>()
  for (width, characters) in groups {
    for c in characters.chars { widths[c] = width }
  }

  widths
}

// These are Liberation Sans's widths, and so Arial's, rounded up. M, m, w and % have a little more,
// for Helvetica Neue.
const regular_widths = by_character([
  (4, "'ijlįĵĺļłſΐίιϊіј‘’‚′"),
  (5, " \t\n\r!,./:;I[\\]ft|\u{a0}¦·ÌÍÎÏìíîïĨĩĪīĬĭĮİıţŧțΙΪІЇї"),
  (6, "()-`r\{}¡¨²³´¸¹ľŀŕŗř‐‑“”„"),
  (7, "\"*ªºťΊгѓ•\u{2033}"),
  (8, "°ĳέεζτкќґ"),
  (9, "J^cksvxyzçýÿćĉċčĴķĸśŝşšŷźżžșγκλνξςЈзстухѕўҐỳ"),
  (10, "#$0123456789?L_abdeghnopqu¢£¤¥§«¯±¶»àáâãäåèéêëðñòóôõö÷ùúûüþāăąđēĕėęěĝğġģĥħĹĻĽĿŁń"),
  (10, "ņňŋōŏőũūŭůűųƒǻΓήΰδηθουχϋόύЃГавенопрчьэяѐёђєћџѳ–€≈≤≥"),
  (11, "+<=>FTZ~¬µ¿×ßøŉŢŤŦŹŻŽǿȚΖΤάαβμρЌЗКТбдийлцѝ−"),
  (12, "&ABEKPSVXYÀÁÂÃÄÅÈÉÊËÝÞĀĂĄďĒĔĖĘĚĶŚŜŞŠŶŸǺȘΆΑΒΔΕΚΛΞΡΣΥΧΫσφЀЁЅЎАБВЕЛРУХЧЬжъỲ"),
  (13, "CDHNRUÇÐÑÙÚÛÜĆĈĊČĎĐĤĦŃŅŇŊŔŖŘŨŪŬŮŰŲŵΗΝΠπψЄЍЏДИЙНПСЭЯмыẁẃẅ"),
  (14, "GOQw©®ÒÓÔÕÖØĜĞĠĢĲŌŎŐǾΌΏΘΟΩОФЦюѲ"),
  (15, "¼½¾ΈΜΦΨωώМЪфшщњ"),
  (16, "MmæǽΉΎЂЋЫ"),
  (17, "WœŴЖШЩљẀẂẄ"),
  (18, "%ÆŒǼ—…‰™←→"),
  (19, "@ЉЊЮ"),
  (20, "№"),
])

const bold_widths = by_character([
  (5, " \t\n\r',./I\\ijl|\u{a0}¦·ÌÍÎÏìíîïĨĩĪīĬĭĮįİıĵĺļłſΐΙΪίιϊІЇіј‘’‚′"),
  (6, "!()-:;[]`ft¡¨²³´¸¹ţŧțї‐‑"),
  (7, "*r\{}ªºľŕŗř•"),
  (8, "°ξτгѓґ"),
  (9, "\"zŀťźżžΊέεζзктќҐ“”„\u{2033}"),
  (10, "#$0123456789J_aceksvxy¢£¤¥§«¯±¶»àáâãäåçèéêë÷ýÿāăąćĉċčēĕėęěĳĴķĸśŝşšŷƒǻșγθκλνςЈаес"),
  (10, "ухэѐёєѕўỳ–€≈≤≥"),
  (11, "+<=>?FLTZ^bdghnopqu~¬µ¿×ßðñòóôõöøùúûüþđĝğġģĥħĹĻĽĿŁńņňŋōŏőŢŤŦũūŭůűųŹŻŽǿȚΓΖΣΤήΰβδη"),
  (11, "μουχϋόύЃЌГКТнопрчяђћџѳ−"),
  (12, "EPSVXYÈÉÊËÝÞĒĔĖĘĚŚŜŞŠŶŸȘΕΛΞΡΥΧΫάαρЀЁЅЎЕЗРУХбвдийлцьѝỲ"),
  (13, "&ABCDHKNRUÀÁÂÃÄÅÇÐÑÙÚÛÜĀĂĄĆĈĊČĎďĐĤĦĶŃŅŇŉŊŔŖŘŨŪŬŮŰŲǺΆΑΒΔΗΚΝΠσφЄЍЏАБВДИЙЛНПСЧЬЭЯж"),
  (14, "GOQ©®ÒÓÔÕÖØĜĞĠĢŌŎŐŵǾΘΟπψОЦмъѲẁẃẅ"),
  (15, "w¼½¾ĲΌΜΦΨΩМш"),
  (16, "æǽΈΏωώЂЋФЪфщыю"),
  (17, "MWmœŴΉΎЖњẀẂẄ"),
  (18, "%@ÆŒǼЫљ—…‰™←→"),
  (19, "ШЩЮ"),
  (20, "ЉЊ"),
  (21, "№"),
])
