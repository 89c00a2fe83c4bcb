# What the scripts of large runs share.

# write_groups FIRST LAST prints the commands that write those groups, 10 ms apart.
write_groups() {
  seq "$1" "$2" | awk '{ print "write P1=" $1 " P2=-" $1 "\nwait 10" }'
}

# run SECONDS runs the commands on standard input, where a semicolon starts a new line, and saves
# what they print in the file `out`. It fails if they take longer than that.
run() {
  tr ';' '\n' | timeout "$1" "$PROGRAM" run > out
}

# check_groups_read LAST fails unless the last run read just the groups up to that one, as written.
check_groups_read() {
  seq "$1" | awk '{ print "group " (2 * $1 - 1) "-" (2 * $1) ": P1=" $1 " P2=-" $1 }' > expected
  grep '^group ' out | cmp - expected
}
