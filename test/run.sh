#!/bin/sh
# Tests the output and exit codes of the built program, $PROGRAM. It runs in an empty folder.
set -eu

# Runs a command, saves what it prints in the files out and err, and checks its exit code.
expect_exit() {
  expected_code=$1
  shift
  code=0
  "$@" > out 2> err || code=$?
  if [ "$code" != "$expected_code" ]; then
    echo "$*: expected exit code $expected_code, but got $code: $(cat err)"
    exit 1
  fi
}

expect_text() {
  grep -qF -- "$2" "$1" || { echo "expected '$2' in $1, but got: $(cat "$1")"; exit 1; }
}

example=$(dirname "$0")/../example

# Fails unless a real XML parser accepts the file, and finds this many samples with three marks each.
expect_samples() {
  python3 - "$1" "$2" <<'END'
import sys
from xml.etree import ElementTree

samples = ElementTree.parse(sys.argv[1]).findall("*[@class='sample']")
assert len(samples) == int(sys.argv[2]), len(samples)
assert all(len(sample.findall("*[@class='mark']")) == 3 for sample in samples)
END
}

# The first run that README.md shows, and the rows of the table that it quotes.
expect_exit 0 "$PROGRAM" --mix Adit Upstream --ions "$example/ions.csv" "$example/samples.csv" -o figure.svg
expect_samples figure.svg 19
expect_text figure.svg '>41.2%<'
sed 's/<\/text>/ | /g; s/<[^>]*>//g' figure.svg > words
expect_text words '2025-03-12 | 10.060 | 10.105 | -0.23% | 41.2% | 0.65% | 2025-03-12 and 2025-03-12 |'
expect_text words '2025-06-11 | 7.259 | 7.280 | -0.15% | 27.6% | 2.02% | 2025-06-11 and 2025-03-12 |'
expect_text words '2025-09-10 | 5.424 | 7.002 | -12.70% | Flagged: its charges disagree by more than 5% |'

# The run with tracers that README.md shows.
expect_exit 0 "$PROGRAM" "$example/samples.csv" --ions "$example/ions.csv" --mix Adit Upstream \
  --tracer Mg --tracer SO4 --csv -o shares.csv
expect_text shares.csv 'Road bridge,3,2025-12-10,7.516,7.495,0.15,,,3.4,0.67,Mg,2025-12-10,2025-09-10,2.339,-0.075,96.183,-0.019,0.045,4.116,0.114,147.496'

# The run with a pin that README.md shows.
expect_exit 0 "$PROGRAM" "$example/samples.csv" --ions "$example/ions.csv" --mix Adit Upstream \
  --pin Upstream 2025-09-10 -o pinned.svg
expect_samples pinned.svg 19
[ "$(grep -c ' and 2025-09-10<' pinned.svg)" = 9 ]
[ "$(grep -c 'No share: ' pinned.svg)" = 4 ]
[ "$(grep -c 'No share: ' figure.svg)" = 2 ]

# XML forbids control characters, even escaped ones.
{ cat "$example/samples.csv"; printf '"<A\001&""é\n]]>",2026-01-01,1,1,1,1,1,1,1,1\n'; } > odd.csv
expect_exit 0 "$PROGRAM" odd.csv --ions "$example/ions.csv" --title '</title>&nbsp;'
expect_samples out 20

# Three sites, sampled daily for 30 years, in reverse order.
awk 'BEGIN {
  print "site,date,Ca,Mg,Na,K,Fe,HCO3,SO4,Cl"
  for (n = 10079; n >= 0; n--) {
    date = sprintf("%d-%02d-%02d", 1990 + int(n / 336), int(n / 28) % 12 + 1, n % 28 + 1)
    print "Adit," date ",110,115,25,8,117,1,940,21"
    print "Upstream," date ",34,5,10,2,0,120,10,14"
    print "Weir," date ",53,32.5,13.75,3.5,29.25,90.25,242.5,15.75"
  }
}' > large.csv
expect_exit 0 "$PROGRAM" large.csv --ions "$example/ions.csv" --mix Adit Upstream -o large.svg
expect_samples large.svg 30240
[ "$(grep -c '>25.0%<' large.svg)" = 10080 ]
expect_exit 0 "$PROGRAM" large.csv --ions "$example/ions.csv" --mix Adit Upstream --tracer Mg --tracer SO4 --csv
[ "$(wc -l < out)" -eq 30241 ]
[ "$(grep -c '^Weir,.*,25\.0,.*\(,0\.000\)\{8\}$' out)" = 10080 ]
expect_exit 0 "$PROGRAM" large.csv --ions "$example/ions.csv" --mix Adit Upstream --csv \
  --pin Upstream 2019-12-28 --pin Adit 1990-01-01
[ "$(grep -c '^Weir,.*,25\.0,.*,1990-01-01,2019-12-28,' out)" = 10080 ]

expect_exit 2 "$PROGRAM" missing --ions "$example/ions.csv"
expect_text err 'no such file or folder'

expect_exit 0 "$PROGRAM" --help
expect_text out usage
