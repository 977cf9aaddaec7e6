#!/bin/sh
# Runs the built program on a register of 80,000 rows, whose changes all have words in common.
set -eu

echo MOT-1001 > book

# Writes 20,000 requests of each of four kinds, on this day of January.
mail() {
  awk -v day="$1" 'function send(request) {
    printf "From ann@x Mon Jan  4 09:00:00 2027\nDate: %d Jan 2027 09:00 +0000\n\n", day
    print "On MOT-1001, please " request ".\n"
  }
  BEGIN {
    for (i = 1; i <= 20000; i++) {
      name = sprintf("Mc%c%c%c%c", 97 + i % 26, 97 + i / 26 % 26, 97 + i / 676 % 26, 97 + i / 17576)
      send("add John " name " as a driver")
      send("add John " name)
      send("change the address to " i " High St")
      send("raise the limit from £1m to £" 1000000 + i)
    }
  }' > mailbox
}

run() {
  timeout 60 "$PROGRAM" book mailbox --register register.csv > out
  test "$(head -n 1 out)" = "Read 80,000 messages: $1, 0 to look at."
  test "$(grep -c 'May be the same as "add driver: john' out)" = 20000
  test "$(grep -c 'May be the same' out)" = 20000
  test "$(wc -l < register.csv)" -eq 80001
}

mail 4
run "80,000 endorsements, 0 settled"

# Each is chased, so each row's Last moves.
mail 8
run "80,000 endorsements, 0 settled"
test "$(grep -c '"2027-01-04","2027-01-08"' register.csv)" = 80000

sed '/change address/s/""/done/' register.csv > decided.csv
cp decided.csv register.csv
run "60,000 endorsements, 20,000 settled"
cmp decided.csv register.csv

# Old mail still gets all of its rows.
timeout 60 "$PROGRAM" book mailbox --register plain.csv > out
timeout 60 "$PROGRAM" --since 2027-02-01 book mailbox --register recent.csv > out
test "$(cat out)" = "Read 80,000 messages: 0 endorsements, 0 settled, 0 to look at, 80,000 old."
cmp plain.csv recent.csv
