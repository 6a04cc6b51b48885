#!/bin/sh
# Watches awk import a year of readings at one a second, which is 1.3 GB, and times the reports.
# Run it in an empty folder, with the built tool in $PROGRAM.
set -eu
trap 'rm -f year.csv' EXIT

python3 "$(dirname "$0")/../demo/readings.py" 31536000 > year.csv
"$PROGRAM" run year.csv -o first -- \
  awk -F, '$5 == "wind" { for (i = 1; i < 1500; i++) sum += log(i) } { total += $3 }' year.csv
grep -q '31,536,001 lines' first/report.txt
grep -A 1 ' stretches$' first/report.txt | grep -q 'flag is "wind"'

started=$(date +%s)
"$PROGRAM" report year.csv first/samples.json -o second | cmp - first/report.txt
echo "The report took $(($(date +%s) - started)) s."

started=$(date +%s)
"$PROGRAM" report year.csv first/samples.json -o all --top 100000 --extract-size 2G --combine |
  grep '^  extract-all.csv'
echo "The report with everything combined took $(($(date +%s) - started)) s."

for measure in clock memory; do
  started=$(date +%s)
  "$PROGRAM" report year.csv first/samples.json -o $measure --by $measure | grep '^  measured'
  echo "The report by $measure took $(($(date +%s) - started)) s."
done
