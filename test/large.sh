#!/bin/sh
# Draws procedures far larger than anyone would, and reads them back with the built program.
set -eu

round_trip() {
  "$PROGRAM" draw --width "$2" "$1" > chart
  "$PROGRAM" read chart > again
  cmp "$1" again
}

awk 'BEGIN {
  for (i = 0; i < 20000; i++) {
    print "if order " i " is paid?\n  for each item\n    pack it and print a label"
    print "else\n  repeat\n    send a reminder\n  until it is answered"
  }
}' > long
round_trip long 50

awk 'BEGIN {
  for (i = 0; i < 300; i++) {
    print indent (i % 2 ? "if a" : "while b")
    indent = indent "  "
  }
  print indent "work"
}' > deep
round_trip deep 2000

awk 'BEGIN { for (i = 0; i < 200000; i++) printf "word%d%s", i, i % 9 ? "_" : " "; print "end" }' > wordy
round_trip wordy 30

awk 'BEGIN {
  print "case code"
  for (i = 0; i < 20000; i++) print "  when " i "\n    if a\n      b\n    log it"
  print "done"
}' > many_branches
round_trip many_branches 1000000

awk 'BEGIN {
  for (i = 0; i < 300; i++) {
    print indent "case a\n" indent "  when b\n" indent "    c\n" indent "  otherwise"
    indent = indent "    "
  }
  print indent "work"
}' > deep_cases
round_trip deep_cases 3000

awk 'BEGIN { for (i = 0; i < 200000; i++) printf "item%d; ", i; print "end;" }' > one_step
round_trip one_step 30

awk 'BEGIN { for (i = 0; i < 200000; i++) print "x := " i ";" }' > one_box
awk 'BEGIN { line = "+--------------+"; print line } { printf "| %-12s |\n", $0 } END { print line }' one_box > chart
"$PROGRAM" read chart > again
cmp one_box again

awk 'BEGIN {
  print "case code"
  for (i = 0; i < 20000; i++) print "  when " i "\n    cd /\n    " (i ? "ls /" : "\\ a") "\n    log it"
}' > many_slashes
round_trip many_slashes 1000000
