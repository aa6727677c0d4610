#!/bin/sh
# Replaces the book's folder while the built program, $PROGRAM, waits for a named pipe.
set -eu
example=$(dirname "$0")/../example

chargeback() { printf 'txn_id,arn,type,amount,date\n%s,%s,CB1,10.00,2027-01-04\n' "$1" "$1"; }
start_book() {
  cp -r "$example/book" "$1"
  chargeback "$2" > northbank-1
  "$PROGRAM" merge "$1" northbank-1 > report
}
cases() { "$PROGRAM" show "$1" | sed -n 's/: .* deadline .*//p' | paste -sd ' '; }

# Merges a chargeback for $2 into the folder $1, and runs $3 once the book has been read.
merge_during() {
  chargeback "$2" > piped
  timeout 20 sh -c "exec > northbank-pipe; $3; cat piped" &
  timeout 20 "$PROGRAM" merge "$1" northbank-pipe > report
}

mkfifo northbank-pipe
start_book old OLD
start_book new NEW

ln -s old current
merge_during current T1 'ln -sfn new current'
test "$(cases new)" = NEW
test "$(cases old)" = 'OLD T1'

merge_during old T2 'mv old aside; mv new old'
test "$(cases old)" = NEW
test "$(cases aside)" = 'OLD T1 T2'

# The folder that was read is gone, and a backup has its name.
code=0
merge_during old T3 'rm -r old; cp -r aside old' 2> error || code=$?
test "$code" = 2
test "$(cases old)" = 'OLD T1 T2'
wait
