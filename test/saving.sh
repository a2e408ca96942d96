#!/bin/sh
# Tries --out with the pipes and devices that the simulated machine doesn't have.
set -e
example=$(dirname "$0")/../example

# A list that's saved while the program waits for its rates isn't replaced.
mkfifo rates
timeout 60 sh -c 'exec > rates; echo mine > list; cat "$1"' sh "$example/rates.csv" &
status=0
"$PROGRAM" "$example/setup.json" rates --out list > report 2> errors || status=$?
wait
test "$status" = 2
grep -q -e --current errors
test ! -s report
test "$(cat list)" = mine

# The program's own report doesn't count as something that she'd lose.
"$PROGRAM" "$example/setup.json" "$example/rates.csv" --out fresh > report
"$PROGRAM" "$example/setup.json" "$example/rates.csv" --out /dev/stdout > both
cat report fresh | cmp - both

# Her list keeps its own column when it comes through a pipe.
sed '1s/$/,product_id/; 2,$s/$/,app/' fresh > with_ids
cp with_ids list
status=0
cat list | "$PROGRAM" "$example/setup.json" "$example/rates.csv" --current /dev/stdin --out list \
  > refused 2> errors || status=$?
test "$status" = 2
grep -q product_id errors
test ! -s refused
cmp with_ids list

# A pipe is written to, and isn't read as a draft would be.
"$PROGRAM" "$example/setup.json" "$example/rates.csv" --current fresh > report
timeout 60 "$PROGRAM" "$example/setup.json" "$example/rates.csv" --current fresh --out /dev/stdout \
  | cat > both
cat report fresh | cmp - both
