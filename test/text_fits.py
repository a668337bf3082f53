#!/usr/bin/env python3
"""Has Chromium measure figures full of long text, and checks that all of it stays in its place."""
import csv
import html
import json
import os
import random
import re
import shutil
import subprocess
import sys

CORNERS = [("Ca", 1), ("Mg", 1), ("Na", 1), ("HCO3", -1), ("SO4", -1), ("Cl", -1)]

# Runs in the page, and lists what's wrong with each figure.
CHECK = """
const outline = text => {
  // A box is a whole line high, which is more than its letters are.
  const { x, y, width, height } = text.getBBox(), [top, bottom] = [y + height / 4, y + height * 3 / 4];
  return [[x, top], [x + width, top], [x + width, bottom], [x, bottom]]
    .map(([x, y]) => new DOMPoint(x, y).matrixTransform(text.getCTM()));
};
const areApart = (a, b) => a.some((from, at) => {
  const to = a[(at + 1) % a.length];
  const side = p => (to.x - from.x) * (p.y - from.y) - (to.y - from.y) * (p.x - from.x);
  return b.every(p => side(p) < 0);
});
const overlap = (a, b) => !areApart(a, b) && !areApart(b, a);

const faults = [];
for (const svg of document.querySelectorAll("svg")) {
  const taken = [...svg.querySelectorAll(".panel")].map(panel => ["a panel", [...panel.points]]);
  for (const text of svg.querySelectorAll("text:not(.mark text)")) {
    const words = [...text.childNodes].map(node => node.data ?? "").join(""), box = outline(text);
    const fault = what => faults.push(`'${words}' ${what}`);
    if (box.some(p => p.x < 36 || p.x > 1064)) fault("runs into the page's margin");
    if (text.matches(".axis") && text.getBBox().width > 424) fault("is longer than its axis");
    if (words.includes("…") != !!text.querySelector("title")) fault("has … or a tooltip alone");
    for (const [other, space] of taken) if (overlap(box, space)) fault(`overlaps '${other}'`);
    taken.push([words, box]);
  }

  const headings = [...svg.querySelectorAll(".row .heading")].map(text => text.lastChild.data ?? "");
  for (const role of [" (first source)", " (second source)"]) {
    if (!headings.some(words => words.endsWith(role))) faults.push(`nothing ends in ${role}`);
  }
}
document.body.textContent = JSON.stringify(faults);
"""


def write_csv(path, rows):
    with open(path, "w", newline="", encoding="utf-8") as file:
        csv.writer(file).writerows(rows)


def figure(text, name_size, are_sources_alike):
    """Every name is made of `text`, and the first source's has `name_size` characters."""
    def name(number, size=130):
        return f"{number}{(text * size)[:size - 2]}."

    ions = [name(number) for number in range(6)]
    sites = [name(0, name_size)] + [name(number) for number in range(1, 13)]
    if are_sources_alike:
        sites[:2] = [name(0) + "1", name(0) + "2"]

    # After the sources: an incomplete sample, a flagged one, one with a vast misfit, and blends.
    waters = [[9e4, 2e4, 9e4, 2e4, 9e4, 9e4], [0, 1e4, 1, 1e4, 0, 1], [""] * 6, [1, 1, 1, 9, 9, 9]]
    waters += [[1e-14, 0, 1, 0, 0, 1]] + [[4.5e4, 1.5e4, 4.5e4, 1.5e4, 4.5e4, 4.5e4]] * 8
    write_csv("ions.csv", [["ion", "mass", "charge", "corner"]]
              + [[ion, 1, charge, corner] for ion, (corner, charge) in zip(ions, CORNERS)])
    write_csv("samples.csv", [["site", "date", *ions]]
              + [[site, "2026-01-10", *water] for site, water in zip(sites, waters)])
    command = [os.environ["PROGRAM"], "samples.csv", "--ions", "ions.csv", "--title", name(0),
               "--mix", *sites[:2], "--tracer", ions[0], "--tracer", ions[1], "--tolerance", "12.34"]
    return subprocess.run(command, check=True, stdout=subprocess.PIPE, encoding="utf-8").stdout


def main():
    has_font = shutil.which("fc-match") and re.search(
        "Arial|Liberation Sans", subprocess.check_output(["fc-match", "Arial"], text=True))
    if not (shutil.which("chromium") and has_font):
        with open(os.environ["SKIP_FILE"], "w") as file:
            file.write("it needs Chromium, and Arial or Liberation Sans")
        return

    # Each letter of the Latin, Greek and Cyrillic alphabets by itself, and then other text.
    codes = [*range(0x21, 0x7f), *range(0xa1, 0x180), *range(0x391, 0x3cf), *range(0x400, 0x460)]
    texts = [chr(code) for code in codes if chr(code).isprintable()] + list("—‰№™₃⁻川😀\x01Ə")
    texts += ["MAMMOTH MINE ", "Wheal Margaret ", "W\n", "W\u0301", "SUỐI MƠ ", "מעיין שמש ", "شمس ص "]
    rng = random.Random(1)
    texts += ["".join(rng.choices(texts, k=rng.randint(2, 9))) for _ in range(40)]
    figures = [figure(text, rng.choice([12, 18, 130]), rng.random() < 0.1) for text in texts]
    with open("page.html", "w", encoding="utf-8") as file:
        # Each figure has the same style sheet, and hundreds of copies would be slow.
        bodies = [figures[0]] + [re.sub("(?s)<style>.*</style>", "", svg) for svg in figures[1:]]
        file.write(f"<!doctype html><meta charset='utf-8'>{''.join(bodies)}<script>{CHECK}</script>")

    page = subprocess.run(
        ["chromium", "--headless", "--no-sandbox", "--user-data-dir=profile", "--dump-dom",
         os.path.abspath("page.html")],
        check=True, capture_output=True, encoding="utf-8", timeout=300,
    ).stdout
    faults = json.loads(html.unescape(re.search("(?s)<body>(.*)</body>", page)[1]))
    if faults:
        sys.exit("\n".join([f"{len(faults)} faults, such as:", *faults[:20]]))


main()
