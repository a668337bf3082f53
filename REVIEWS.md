# Reviews

## 2027-01-07, of 5ad3d2f

**Tried:** 1,500 random surveys with tracers, pins, blanks and flags, against a new model in exact
fractions (marks, flags, sources' dates, shares, misfits, reasons and changes, and the CSV against
the table). They agreed, except that one misfit of 1.99998% failed a limit of 2%, and 13 misfits of
nearly pure source water were off by up to 0.13 points. Also odd numbers, dates, quotes and ion
names, a site named `-120 m level` after `--mix` and `--pin`, repeated rows, files that were joined
or cut short, pipes, `-o` through links and onto an input, and the figure in Chromium. 300,000
samples or 100,000 sites take 3 s, and 2,000 tracers take 2 s. Nothing panicked.

### Bugs, worst first

**1. Tracers of about 1 µg/L or less give a wrong share, with a misfit that calls it almost exact.**

ions.csv:

    ion,mass,charge
    Ca,40,2
    Mg,24,2
    Na,23,1
    HCO3,61,-1
    SO4,96,-2
    Cl,35.5,-1
    Cs,132.9,1
    Tl,204.4,1

samples.csv:

    site,date,Ca,Mg,Na,HCO3,SO4,Cl,Cs,Tl
    Adit,2026-01-10,280,60,46,0,960,35.5,0.0008,0.0012
    Upstream,2026-01-10,60,12,23,244,24,17.75,0.00002,0.00001
    Weir,2026-01-10,82,16.8,25.3,219.6,117.6,19.525,0.000098,0.000129
    Ford,2026-01-10,71,14.4,24.15,231.8,70.8,18.6375,0.000059,0.0000695

Run:

    tmp/main samples.csv --ions ions.csv --mix Adit Upstream --tracer Cs --tracer Tl --csv

- **Right:** 10.0% for Weir and 5.0% for Ford, with no changes. They're exactly those blends in every
  ion, and get those shares without `--tracer`.
- **Seen:** Weir gets **16.7% with a misfit of 0.01%**, and false changes such as −62.400 mg/L of
  SO4. Ford gets "No share: it has none of the tracers", though it has both. The figure says the
  same. The run exits with 0, and gives no warning.
- **Why it's a bug:** a blend of 16.7% misses Weir's tracers by 57%, and SPEC.md and rule 5 of
  NOTES.md allow a share only for a close fit. NOTES.md owns up only to tipped ties and a misfit of
  0.01%. Laboratories do report trace elements at these levels.

**2. Minor: long text in capitals runs off the page.** Run the example with this title:

    --title "MAMMOTH MINE WATER CHEMISTRY AND DOWNGRADIENT MONITORING ROUND NUMBER TWO"

Rename Upstream as follows, on one line, and give that name as the second after `--mix`:

    WOODCHUCK BROOK BACKGROUND MONUMENT ABOVE MAMMOTH MINE ROAD AND OLD SMOKEHOUSE DAM NEAR GOLD HARBOUR WYOMING

- **Right:** each is cut short to fit its place, and the source's name is followed by "(second
  source)", as NOTES.md says.
- **Seen, in Chromium:** the page's edge cuts through the title's "NUMBER" and hides its "…", and
  cuts the source's label to "(secon". A first source's label is cut too, and rule 10 relies on
  those labels when the names are long.

### For the owner to decide

I saw each of these. An owner could fairly have wanted them, but each could hurt a user.

- **Ditto marks lose samples silently.** If a remarks column has a lone `"` in two rows, CSV reads all
  between them as one cell. Of four samples, with the marks in the first and third, the second and
  third vanished and the run exited with 0. In the site column, they make one site with a garbled name.
- **A tracer that's never detected gets round the need for two.** With `--tracer SO4 --tracer Cl` and
  every Cl `<1`, a sodium sulfate water that's no blend at all got 53.8%, with a misfit of 0.01%.
- **`<25` counts as 0, however high the limit.** A true 25% blend whose 22 mg/L of Cl was written
  `<25` showed a loss of 22.176 mg/L, and lost its share with SO4 and Cl as tracers.
- **Changes of under 0.5 µg/L read `0.000`.** A stream that lost all 0.00045 mg/L of its Cd shows no
  change.
- **An ion's name can put it in the wrong corner,** which only the axis shows. Beside another
  carbonate ion, `ANC`, `Bicarb` and `Bicarbonates` go with Cl, and `Carbonates` with SO4.
  `Sulfate mg/L CaCO3` and `Chloride [mg/L CaCO3]` go with HCO3.
- **A pin passes over a flagged sample** to the day's next one, where the ticket says the first
  complete one. The estimate gives only the date, so it doesn't show which was used. This is the open
  question in NOTES.md.
- **A zero-width space makes a second site that looks the same.** One in the adit's name hid its
  nearest sample, and cost a true blend its share.
- **A file that's cut short inside its last number is accepted.** Cl of 22.1875 was read as 2.
- **A second `--mix` silently replaces the first,** though a second `--pin` for a source is refused.
- Already settled, and still so: a source's sample from 30 years away is used, sources that are 16%
  apart give a share of 50.0%, and a site named `=1+1` goes into the CSV unaltered.

## 2027-01-07, of 0b24657

A second review of the same code, which looked where the first didn't. That one's two bugs are still
open, and aren't repeated here.

**Tried:** 500 orders and spellings of one command line, odd option values and file names, a full or
closed output, a write that fails halfway, and 20 runs saving to one file at once. Every Unicode
character in a site's name, through an XML parser and a CSV reader, and every letter against its
other case. Byte-order marks, the line numbers in errors, and 3,000 copies of the example with
extreme values, masses and charges, of which 980 were accepted. In Chromium: pointing at each of the
example's marks, printing a year of weekly samples, a figure of 4,680 samples, samples at the
corners, long ion names and a Hebrew site name. Nothing panicked, and no file was damaged.

### Bug

**3. A Turkish name in capitals becomes a second site, which gives a wrong share with no warning.**

ions.csv:

    ion,mass,charge
    Ca,40,2
    Mg,24,2
    Na,23,1
    HCO3,61,-1
    SO4,96,-2
    Cl,35.5,-1

samples.csv:

    site,date,Ca,Mg,Na,HCO3,SO4,Cl
    Kızıl,2025-01-10,200,120,23,0,960,35.5
    KIZIL,2026-01-10,110,60,23,30.5,480,35.5
    Upstream,2026-01-10,20,0,23,61,0,35.5
    Weir,2026-01-10,65,30,23,45.75,240,35.5

Run:

    tmp/main samples.csv --ions ions.csv --mix Kızıl Upstream --csv

- **Right:** one site, Kızıl, with two samples, and 50.0% for Weir from that of 2026-01-10. `KIZIL` is
  `Kızıl` in capitals, and README.md and NOTES.md say that names match in any letter case. Spelled
  `Kizil`, it gets that answer.
- **Seen:** two sites. Weir gets **25.0% with a misfit of 0.00%**, from the year-old sample, and the
  source's own second sample gets a share of 50.0%. The run exits with 0. `--mix Kızıl KIZIL` is
  accepted as two sources.
- **Reach:** `Derin galeri` and `DERİN GALERİ` split in the same way. I found no other letters that
  do, so it needs a name with Turkish or Azerbaijani i's, written in two cases.

### For the owner to decide

I saw each of these. An owner could fairly have wanted them, but each could hurt a user. Where no
other is given, the sources are bug 1's Adit and Upstream, without Cs and Tl.

- **A minor tracer can't spoil a fit, even when it's well measured.** With `--tracer SO4 --tracer Li`,
  and Li of 2 mg/L at the adit and 0.01 upstream, a gypsum spring with 492 mg/L of SO4 and upstream's
  Li got 50.0%, with a misfit of 1.42%. Its Li says 0%, and is a hundredth of that blend's. The misfit
  is a part of the tracers' total charge, so this is in effect the single tracer that's refused.
- **A small share can be false, though it's shown to two figures.** Upstream's water with more Ca and
  HCO3 and *less* SO4 (`68,12,23,268.4,20,17.75`) got 0.22% from the adit, with a misfit of 8.62%.
- **A curly apostrophe makes a second site.** With `Miner's adit` and `Miner’s adit` as the names in
  bug 3, Weir also gets 25.0% for 50.0%. So it does with `Πηγή` and `ΠΗΓΗ`, since Greek capitals drop
  their accents.
- **A cut axis label can hide an ion in the wrong corner.** README.md says to check the labels, but
  they stop at 40 characters. With carbonate in the table, `ANC` went to an axis that read "Chloride,
  dissolved + Nitrate, dissolve…", so only a tooltip showed that the bicarbonate was plotted as Cl.
- **A misspelled `corner` heading, such as `corners`, is ignored without a note,** and its choices
  with it. An unknown column of the samples does get a note.
- **A covered flag rings the wrong sample.** Where a site's flagged sample 2 and balanced sample 3 have
  the same makeup, all three panels show a solid 3 inside the red ring. The table is right. Even in
  the example, pointing at the middle of 6 of the 57 marks picks out a sample that covers them.
- **"The fit is poor" speaks only for the least-squares share.** `212.85,38.69,35.79,108.33,544.43,81.81`
  got no share, with a misfit of 11.71%, though a blend of 55.6% is within the limit, at 9.90%.
