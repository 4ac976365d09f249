#!/bin/sh
# Runs the built program, $PROGRAM, on a large export, and on very large and awkward messages.
set -eu

# Every filing has one rival, and the stamps run backward, two to a second.
awk 'BEGIN {
  for (i = 0; i < 100000; i++) {
    t = 49999 - int(i / 2)
    print "From a@title.example Mon Jan  4 00:00:00 2027"
    printf "Received: by mail.county.example; 4 Jan 2027 %02d:%02d:%02d +0000\n", t / 3600, t / 60 % 60, t % 60
    printf "From: a@title.example\n\nParcel: 12-%d\nGrantor: Owner %d\n\n", i % 50000, i
  }
}' > many
"$PROGRAM" --server mail.county.example many > out
grep -qx 'RECORDING QUEUE: 100,000 filings' out
grep -qx 'COMPETING CLAIMS, FLAGGED FOR REVIEW: 50,000 groups' out
grep -qx 'HELD: 0 messages' out
sed -n '3,100002p' out | awk '$4 != 100000 - NR + 2 * (NR % 2 == 0) { print "misplaced: " $0; exit 1 }'

# The same filings give the same report after scans that end in another order, with forged stamps.
awk '/^Received:/ {
  printf "Received: from localhost (localhost [127.0.0.1]) by mail.county.example;"
  printf " 4 Jan 2027 15:%02d:%02d +0000\n", NR / 60 % 60, NR % 60
  print "Received: from mail.county.example ([127.0.0.1]) by localhost; 4 Jan 2027 14:00:00 +0000"
  sub(/by/, "from localhost (out.example [192.0.2.10]) by")
  print
  $0 = "Received: by mail.county.example; 1 Jan 2027 00:00:00 +0000"
} { print }' many > scanned
timeout 20 "$PROGRAM" --server mail.county.example scanned | cmp - out

# One message that was scanned a great many times.
awk 'BEGIN {
  print "From a@title.example Mon Jan  4 00:00:00 2027"
  for (i = 0; i < 100000; i++)
    print "Received: from a ([IPv6:::1]) by mail.county.example; 4 Jan 2027 10:00:00 +0000"
  print "Received: from a ([192.0.2.10]) by mail.county.example; 4 Jan 2027 09:00:00 +0000"
  print "\nParcel: 1\nGrantor: A"
}' > rescanned
timeout 20 "$PROGRAM" --server mail.county.example rescanned > out
grep -q '^1  2027-01-04 09:00:00' out

begin_message() {
  echo 'From a@title.example Mon Jan  4 00:00:00 2027'
  echo 'Received: by mail.county.example; 4 Jan 2027 09:00:00 +0000'
}

# A tenth of the filings are refused, and each of those has the next one's number in it.
awk 'BEGIN {
  for (i = 0; i < 100000; i++) {
    print "From a@title.example Mon Jan  4 00:00:00 2027"
    print "Received: by mail.county.example; 4 Jan 2027 09:00:00 +0000\n"
    printf i % 10 ? "Parcel: R-%06d\n" : "Parcel: R-%06d (lot 4)\n", i % 10 ? i : i + 1
    print "Grantor: A\n"
  }
}' > refused
timeout 20 "$PROGRAM" --server mail.county.example --parcel-format A-999999 refused > out
grep -qx 'RECORDING QUEUE: 90,000 filings' out
[ "$(grep -c 'see held' out)" = 10000 ]
grep 'May name:' out | awk '$0 != "  May name:  #" 9 * NR - 8 { exit 1 } END { if (NR != 10000) exit 1 }'

# A tenth are corrected, each to its own number and the next one's. Another tenth are set aside.
awk 'BEGIN {
  for (i = 0; i < 100000; i += 10) {
    print "Message: " i + 1 "\nReceived: 2027-01-04 09:00:00\nGrantor: B"
    printf "Parcel: R-%06d\nParcel: R-%06d\n\n", i, i + 1
    print "Message: " i + 6 "\nReceived: 2027-01-04 09:00:00 UTC\nSet aside: junk\n"
  }
}' > fixes
timeout 20 "$PROGRAM" --server mail.county.example --parcel-format A-999999 --corrections fixes \
  refused > out
grep -qx 'RECORDING QUEUE: 90,000 filings' out
grep -qx 'COMPETING CLAIMS, FLAGGED FOR REVIEW: 10,000 groups' out
grep -qx 'HELD: 0 messages' out
grep -qx 'SET ASIDE: 10,000 messages' out
[ "$(grep -c 'group [0-9]*, corrected' out)" = 10000 ]

# Two entries share a great many parcels.
{ begin_message; echo; begin_message; echo; } > pair
awk 'BEGIN {
  for (m = 1; m <= 2; m++) {
    print "Message: " m "\nReceived: 2027-01-04 09:00:00\nGrantor: A"
    for (i = 0; i < 200000; i++) print "Parcel: " i
  }
}' > fixes
timeout 20 "$PROGRAM" --server mail.county.example --corrections fixes pair > out
grep -qx 'COMPETING CLAIMS, FLAGGED FOR REVIEW: 200,000 groups' out

# A very long refused value, among many short numbers and two very long ones that nearly match it.
{
  ones=$(head -c 1000000 /dev/zero | tr '\0' 1)
  for value in "$ones" "${ones}2" "$ones, $ones" $(seq 20000); do
    begin_message
    printf '\nParcel: %s\nGrantor: A\n\n' "$value"
  done
} > long
timeout 20 "$PROGRAM" --server mail.county.example long > out
grep -qx '  May name:  #1, #3, #13, #113, #1113, #11113' out

{
  # A scan that's over the mbox library's default limit on one message.
  begin_message
  printf 'Content-Type: multipart/mixed; boundary=b\n\n--b\n\nParcel: 1\nGrantor: A\n--b\n'
  printf 'Content-Type: application/pdf\nContent-Transfer-Encoding: base64\n\n'
  head -c 210000000 /dev/zero | base64
  printf '\n--b--\n\n'

  # A great many different parcels and grantors.
  begin_message
  awk 'BEGIN { print ""; for (i = 0; i < 200000; i++) print "Parcel: " i "\nGrantor: A" i; print "" }'

  # Parts that nest very deeply.
  begin_message
  awk 'BEGIN { for (i = 0; i < 10000; i++) print "Content-Type: multipart/mixed; boundary=" i "x\n\n--" i "x" }'
} | "$PROGRAM" --server mail.county.example - > out
grep -qx 'RECORDING QUEUE: 1 filing' out
grep -qx 'HELD: 2 messages' out
grep -q 'it names more than one parcel' out
grep -q 'the message is damaged' out

{
  # A million quotations, and then one that nests a million deep.
  begin_message
  awk 'BEGIN {
    print "Content-Type: text/html\n"
    for (i = 0; i < 1000000; i++) print "<blockquote type=cite>Parcel: 9</blockquote>"
    for (i = 0; i < 1000000; i++) print "<blockquote type=cite>"
    for (i = 0; i < 1000000; i++) print "Parcel: 9</blockquote>"
    print "Parcel: 1<br>Grantor: A\n"
  }'

  # A flowed line that was wrapped a million times.
  begin_message
  awk 'BEGIN {
    print "Content-Type: text/plain; format=flowed\n\nGrantor: B\nParcel: "
    for (i = 0; i < 1000000; i++) print "- "
    print "1\n"
  }'
} | "$PROGRAM" --server mail.county.example - > out
grep -qx 'RECORDING QUEUE: 2 filings' out
grep -qx 'Group 1: parcel 1' out

# The work on a message grows with its size, and not with its header's size times its pieces. Each
# of these is under 1 MB, and takes a small fraction of a second.
expect_quick() {
  {
    begin_message
    awk -v type="$1" -v padding="$2" -v piece="$3" -v ending="$4" 'BEGIN {
      printf "Content-Type: %s", type
      for (i = 0; i < 20000; i++) printf "\n%s", padding
      print "\n"
      for (i = 0; i < 8000; i++) print piece
      print ending
    }'
  } > pieces
  timeout 10 "$PROGRAM" --server mail.county.example pieces > out ||
    { echo "too slow, or failed: $*"; exit 1; }
  grep -qx 'RECORDING QUEUE: 1 filing' out
}

filing='Parcel: 1\nGrantor: A'
for padding in 'X: y' ' ;x=y'; do
  expect_quick 'text/plain' "$padding" 'x\nbegin 644 a.txt\n#86)C\n`\nend' "$filing"
  expect_quick 'multipart/mixed; boundary=b' "$padding" "--b\n\n$filing" '--b--'
  expect_quick 'multipart/alternative; boundary=b' "$padding" "--b\n\n$filing" '--b--'
done

# One sender's unprintable characters don't widen the rows of 10,000 other filings.
{
  head -n 70000 many
  begin_message
  awk 'BEGIN {
    printf "From: a"
    for (i = 0; i < 900; i++) printf "\001"
    printf "@b.example\nContent-Type: text/plain; charset=utf-8\n\nGrantor: A\nParcel: 12-345"
    for (i = 0; i < 3000; i++) printf "\342\200\254\013"
    print "6"
  }'
} > wide
timeout 20 "$PROGRAM" --server mail.county.example wide > out
grep -qx 'RECORDING QUEUE: 10,001 filings' out
[ "$(wc -c < out)" -lt 1500000 ]

# Prints an HTML message whose body is its arguments, with every second one repeated 200,000 times.
repeating() {
  begin_message
  printf 'Content-Type: text/html\n\n'
  awk 'BEGIN {
    for (a = 1; a < ARGC; a++) for (i = 0; i < (a % 2 ? 1 : 200000); i++) print ARGV[a]
  }' "$@"
  echo
}

# Very tall cells, very long rows, and a great many lines that nearly end in a separator.
{
  repeating '<tr><td>' 'File:<br>' 'Parcel:<br>Grantor:<td>' '7<br>' '1<br>A'
  repeating '<tr>' '<td>Parcel:<br>Grantor:<td>1<br>A'
  repeating 'Parcel: 1<br>Grantor: A<tr>' '<td>Date' '' '<td>Grantor<br><br>'
  repeating 'Parcel: 1<br>Grantor: A<br>' 'Note: From a@b.example'
  repeating '<tr>' '<td>Parcel:<br>Grantor:<td>1<br>2<br>A'
} > tables
timeout 20 "$PROGRAM" --server mail.county.example tables > out
grep -qx 'RECORDING QUEUE: 4 filings' out
[ "$(grep -c 'group 1, see held' out)" = 4 ]
grep -q "can't be paired line by line" out
