#!/bin/sh
# Runs the built program on far more than a month's mail, and on messages that once made it slow.
set -eu

awk 'BEGIN { for (i = 0; i < 100000; i++) printf "MOT-%06d,Client %d\n", i, i }' > book

# Each of 20,000 requests is made once, quoted in a reply, and sent again.
awk 'function start(day, subject) {
  printf "From ann@x Mon Jan  4 09:00:00 2027\nDate: %d Jan 2027 09:00 +0000\n", day
  printf "Subject: %s\n\n", subject
}
BEGIN {
  for (i = 0; i < 20000; i++) {
    request = sprintf("Please add AB12 CDE to policy MOT-%06d from 1 March.", i * 5)
    start(8, "Van"); print request "\n"
    start(6, "Re: Van"); print "Any news?\n\n> " request "\n"
    start(4, "Van"); print "Hi Sam,\n\n" request "\n\nThanks,\nAnn\n"
  }
}' > mailbox

timeout 60 "$PROGRAM" book mailbox > out
test "$(head -n 1 out)" = "Read 60,000 messages: 20,000 endorsements, 0 to look at."
for line in 'Effective  2027-03-01' 'First .* 2027-01-04' 'Quoted .* 2027-01-06' 'Resent .* 2027-01-08'; do
  test "$(grep -c "^  $line" out)" = 20000
done

# Each entry's resend is new, and then it's old too.
timeout 60 "$PROGRAM" --since 2027-01-08 book mailbox > recent
test "$(head -n 1 recent)" = "Read 60,000 messages: 20,000 endorsements, 0 to look at, 40,000 old."
test "$(sed 1d recent | cksum)" = "$(sed 1d out | cksum)"
timeout 60 "$PROGRAM" book mailbox --since 2027-01-09 > recent
test "$(cat recent)" = "Read 60,000 messages: 0 endorsements, 0 to look at, 60,000 old."

awk 'BEGIN {
  print "From ann@x Mon Jan  4 09:00:00 2027\nContent-Type: text/html\n"
  for (i = 0; i < 500000; i++) print "<div> </div>"
  print "Please add AB12 CDE to MOT-000001"
}' > mailbox

timeout 60 "$PROGRAM" book mailbox > out
test "$(head -n 1 out)" = "Read 1 message: 1 endorsement, 0 to look at."

# One line is full of markers, and of words that begin like them.
for words in '--- ' '--- a ' 'From: a ' 'On 4 Jan ' 'Begin ' '--- Original Message --- '; do
  awk -v words="$words" 'BEGIN {
    print "From ann@x Mon Jan  4 09:00:00 2027\n\nPlease add AB12 CDE to MOT-000001.\n"
    printf "x: "
    for (i = 0; i < 200000; i++) printf "%s", words
    print ""
  }' > mailbox

  timeout 60 "$PROGRAM" book mailbox > out
  head -n 1 out | grep -q "^Read 1 message: 1 endorsement"
done

# One sentence, or one paragraph, is full of courtesies on both sides of its request.
for words in 'thanks Sam, ' 'as discussed with Pat and ' 'hope you are well ' 'cheers Sam,\n'; do
  awk -v words="$words" 'BEGIN {
    print "From ann@x Mon Jan  4 09:00:00 2027\n"
    for (i = 0; i < 50000; i++) printf "%s", words
    printf "please add Lee Wu as a driver on MOT-000001, "
    for (i = 0; i < 50000; i++) printf "%s", words
    print "cheers"
  }' > mailbox

  timeout 60 "$PROGRAM" book mailbox > out
  grep -q '^MOT-000001  add driver: lee wu$' out
done

# One message has a very long list, many headings or many days.
for words in '- add Jo Roe\n' 'how much:\n- x\n' 'add Jo now and Al from 1 March, ' \
  'back to 1 January x ' 'Ford (XY34 ZZZ) today and ' 'Add another driver. Thanks. ' 'To: a\n'; do
  awk -v words="$words" 'BEGIN {
    print "From ann@x Mon Jan  4 09:00:00 2027\n\nPlease add AB12 CDE to MOT-000001.\n\nHow much to:"
    for (i = 0; i < 50000; i++) printf "%s", words
    print ""
  }' > mailbox

  timeout 60 "$PROGRAM" book mailbox > out
  grep -q '^MOT-000001  add vehicle: AB12CDE$' out
done

# One entry has 30,000 resends, each with another sentence after it.
awk 'BEGIN {
  for (i = 0; i < 30000; i++) {
    print "From ann@x Mon Jan  4 09:00:00 2027\n"
    printf "Please change the mileage on MOT-000001. We now do %d miles.\n\n", i
  }
}' > mailbox

timeout 60 "$PROGRAM" book mailbox > out
test "$(grep -c 'may be a different change: "We now do' out)" = 29999

# One entry has 30,000 resends, each with another birth date.
awk 'BEGIN {
  for (i = 0; i < 30000; i++) {
    print "From ann@x Mon Jan  4 09:00:00 2027\n"
    printf "Please add Sunday Okafor, born %d/%d/%d, to MOT-000001.\n\n", \
      i % 28 + 1, int(i / 28) % 12 + 1, 1900 + int(i / 336)
  }
}' > mailbox

timeout 60 "$PROGRAM" book mailbox > out
test "$(head -n 1 out)" = "Read 30,000 messages: 1 endorsement, 0 to look at."
test "$(grep -c 'may be a different change' out)" = 29999

# Each of the book's rows has an address of three lines.
awk 'BEGIN { for (i = 0; i < 100000; i++) printf "MOT-%06d,\"Acme\n%d High St\nLeeds\"\n", i, i }' > book
printf 'From ann@x Mon Jan  4 09:00:00 2027\n\nChange the address on MOT-099999 to 12 High St\n' > mailbox
timeout 60 "$PROGRAM" book mailbox > out
grep -q '^MOT-099999  change address: 12 high street$' out
