#!/bin/sh
# Runs the built program, $PROGRAM, on statements and a table far larger than any real ones.
set -eu

repeat() { awk -v count="$1" -v text="$2" 'BEGIN { for (i = 0; i < count; i++) printf "%s", text }'; }

# Checks that the label for a statement has all of its wording, on lines that fit.
expect_whole() {
  "$PROGRAM" -a table -w "$2" "$1" > label
  sed 's/<b>//g; s/<\/b>//g' label > plain
  awk -v width="$2" 'length($0) > width { exit 1 }' plain
  tr -d ' \n' < "$1" > expected
  tr -d ' \n' < plain | cmp - expected
}

printf 'milk: butter\nexcept: cocoa butter\n' > table
awk 'BEGIN { for (i = 0; i < 20000; i++) print "additive: E" i }' >> table

{ repeat 25000 'chocolate 5% (cocoa butter, MILK), salt, '; echo 'oil. May contain MILK.'; } > long
expect_whole long 32
[ "$(grep -o '<b>' label | wc -l)" -eq 25001 ]
"$PROGRAM" -a table -w 32 --capitals long | cmp - plain

{ repeat 100000 'mix ('; printf MILK; repeat 100000 ')'; } > deep
expect_whole deep 200000

repeat 30000 'Salt. May contain MILK. ' > warnings
expect_whole warnings 80
[ "$(wc -l < label)" -eq 60000 ]

repeat 30000 'Salt, oil may be old. May have come into contact with MILK. ' > sentences
expect_whole sentences 80
[ "$(wc -l < label)" -eq 60000 ]

# Hyphens and blank lines are read across, and only the very last one hides an allergen.
{ repeat 200000 'a-'; repeat 30000 'oil, cocoa-butter, MILK\n\n'; } > cuts
expect_whole cuts 32
printf 'oil, E\n\n19999' >> cuts
code=0
"$PROGRAM" -a table cuts > label 2> reports || code=$?
[ "$code" -eq 3 ]
[ ! -s label ]
grep -qF 'before 60003:1 may hide additive' reports

# A dish of the other statements, and of many small parts that each have a warning of their own.
mkdir goods
mv long deep warnings sentences goods
{ printf 'Salt. Contains milk'; repeat 100000 ', milk and additives'; } > goods/declared
awk 'BEGIN {
  print "9 Long: long\n8 Deep: deep\n7 Warnings: warnings\n6 Sentences: sentences\n5 Declared: declared"
  for (i = 0; i < 5000; i++) {
    file = "goods/" i
    print "Oil. May contain seed " i "." > file
    close(file)
    print i % 4 + 1, "Part:", i
  }
}' > recipe
code=0
"$PROGRAM" -a table --goods goods -w 10000000 recipe > label 2> reports || code=$?
[ "$code" -eq 1 ]
[ "$(wc -l < reports)" -eq 200001 ]
[ "$(wc -l < label)" -eq 5004 ]
[ "$(grep -o 'Part (Oil)' label | wc -l)" -eq 5000 ]
grep -qF 'Declared (Salt)' label
[ "$(sed -n 2p label)" = 'Contains: <b>milk</b>, <b>additive</b>.' ]

code=0
"$PROGRAM" -a table --goods goods -w 10000000 --capitals recipe > capitals 2> same_reports || code=$?
[ "$code" -eq 1 ]
cmp reports same_reports
sed 's/<b>//g; s/<\/b>//g; 2s/milk, additive/MILK, ADDITIVE/' label | cmp - capitals
