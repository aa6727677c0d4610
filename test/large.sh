#!/bin/sh
# Runs the built program, $PROGRAM, on far more than a day's work.
set -eu
cp -r "$(dirname "$0")/../example/book" book

# Prints a northbank file with one record for each of 100,000 transactions.
northbank() {
  awk -v cycle="$1" -v even_day="$2" -v odd_day="$3" 'BEGIN {
    print "txn_id,arn,type,amount,date"
    for (i = 0; i < 100000; i++) {
      printf "T%d,R%d,%s,10.00,2027-01-%s\n", i, i, cycle, i % 2 ? odd_day : even_day
    }
  }'
}

# Half of the representments are late, so half of the second chargebacks are rejected.
northbank CB1 04 04 > northbank-3
northbank REP 19 20 > northbank-2
northbank CB2 21 21 > northbank-1
code=0
"$PROGRAM" merge book northbank-* > report || code=$?
test "$code" = 1

grep -v '^ ' report > counts
diff - counts <<END
New cases: 100000
New cycles: 100000
Duplicates: 0
Voided: 50000
Rejected: 50000
Unreadable lines: 0
Book: 100000 cases, 100000 open, 1000000.00 in dispute
END

# There are more files than may be open at once.
for i in $(seq 1000); do
  printf '450P%-9dR%-9d20270104000000000001\nTRL1\n' "$i" "$i" > "PAC$i"
done
(ulimit -n 256 && "$PROGRAM" merge book PAC* > report)
"$PROGRAM" show book > cases
test "$(tail -n 1 cases)" = 'Book: 101000 cases, 101000 open, 1000010.00 in dispute'

# Every line opens a quote that it doesn't close, and each is still reported.
northbank '"CB1' 04 04 > northbank-4
code=0
"$PROGRAM" merge book northbank-4 > report || code=$?
test "$code" = 1
grep -qx 'Unreadable lines: 100000' report

# Two stray quotes, as far apart as they can be, make one cell. Each of its lines is reported.
northbank CB1 04 04 | sed '2s/,2027/,"2027/; $s/$/"/' > northbank-5
code=0
"$PROGRAM" merge book northbank-5 > report || code=$?
test "$code" = 1
grep -qx 'Duplicates: 0' report
grep -qx 'Unreadable lines: 100000' report

# Without its last line ending, that cell is still one row.
head -c -1 northbank-5 > northbank-6
code=0
"$PROGRAM" merge book northbank-6 > report || code=$?
test "$code" = 1
test "$(grep -c 'it has no line ending' report)" = 100000

# With trusted quotes, every row is read, though each note looks like a record.
mkdir trusting
sed 's/"delimited",/& "trust_quotes": true,/' book/settings.json > trusting/settings.json
northbank CB1 04 04 | sed '1s/$/,note/; 2,$s/$/,"Shoes, 10.00, 2026-12-20\nnever arrived"/' > northbank-6
"$PROGRAM" merge trusting northbank-6 > report
grep -qx 'New cases: 100000' report

# Stray quotes in different columns make no valid row, and cost only their own lines.
northbank CB1 04 04 | sed '2s/,CB1/,"CB1/; $s/$/"/' > northbank-5
code=0
"$PROGRAM" merge book northbank-5 > report || code=$?
test "$code" = 1
grep -qx 'Duplicates: 99998' report
grep -qx 'Unreadable lines: 2' report

# A thousand records have lost their line endings.
{ grep -h ^450 PAC* | tr -d '\n'; printf '\nTRL1\n'; } > joined
mv joined PAC-joined
code=0
"$PROGRAM" merge book PAC-joined > report || code=$?
test "$code" = 1
grep -qx 'Unreadable lines: 1' report
grep -q 'it has 43000 bytes, and not 43$' report

# One line is missed among 100,000, and then none of the others is merged.
awk 'BEGIN {
  for (i = 0; i < 100000; i++) printf "450Q%-9dQ%-9d20270104000000000001\n", i, i
  print "TRL100000"
}' > PAC-whole
sed 50000d PAC-whole > PAC-short
code=0
"$PROGRAM" merge book PAC-short > report 2> error || code=$?
test "$code" = 2
grep -q 'PAC-short: .*trailer.* 100000, but it has 99999$' error
"$PROGRAM" merge book PAC-whole > report
grep -qx 'New cases: 100000' report

# Half of those get longer to answer, and a mistyped date is put right.
"$PROGRAM" extend book 2072-01-21 $(seq -f Q%.0f 0 2 99998) > report
grep -qx 'Extended: 50000' report
"$PROGRAM" extend book 2027-01-21 $(seq -f Q%.0f 0 2 99998) > report
test "$(grep -c 'was 2072-01-21$' report)" = 50000
test "$("$PROGRAM" show book | grep -c 'deadline 2027-01-21 (extended from 2027-01-19)$')" = 50000

# Every case is decided: those that were never answered in time, and those that came back.
test "$("$PROGRAM" due book | grep -v '^ ')" = 'Awaiting settlement: 151000
Awaiting a ruling: 50000
Book: 201000 cases, 201000 open, 1001010.00 in dispute'
"$PROGRAM" settle book 2027-01-21 > report
grep -qx 'Won: 151000' report
"$PROGRAM" ruling book 2027-01-22 won $(seq -f T%.0f 0 2 99998) > report
grep -qx 'Book: 201000 cases, 0 open, 0.00 in dispute, 1001010.00 won' report
"$PROGRAM" ruling book 2027-01-23 lost $(seq -f T%.0f 0 2 99998) > report
test "$(grep -c 'overturned$' report)" = 50000
grep -qx 'Book: 201000 cases, 0 open, 0.00 in dispute, 501010.00 won' report
code=0
"$PROGRAM" ruling book 2027-01-22 won $(seq -f T%.0f 0 2 99998) > report 2> error || code=$?
test "$code" = 2
grep -q 'T0: .* 2027-01-23$' error
