# Shared by test/leak.sh and slow/leak.sh, which measure the memory that a whole sweep takes.

# This leaks a descriptor for each file, and then copies them. Of one that it couldn't open, it
# writes as many bytes as its argument says.
cat > in/leak.pl <<'END'
$is_open{$_} = open $leaked{$_}, $_ for <*.in>;
%leaked = ();
for (keys %is_open) {
  open IN, $_;
  $text = join "", <IN>;
  open OUT, ">$_.out";
  print OUT $is_open{$_} ? $text : substr $text, 0, eval $ARGV[0];
}
END

# Takes the number of files, how far apart their first lines are, the bytes that are left of each,
# and the most MiB that the tester may use. It works in a folder of its own, in the background.
start_leak() {
  (
    cd "$(mktemp -d leak-XXXXXX)"
    cp -r ../in .
    for n in $(seq $1); do seq $((n * $2 + 1)) $((n * $2 + 200)) > in/$n.in; done
    /usr/bin/time -f %M -o peak "$PROGRAM" -s in perl leak.pl "$3" > out 2> err || true
    expect_line "Falsely claimed success: $(($1 + 2))-6"
    expect_line '  at 6: exited with 0 (3 of 3 runs)'
    expect_line "    and $(($1 - 8)) more"
    [ "$(tail -n 1 peak)" -lt $(($4 * 1024)) ] || fail "$*: it took $(tail -n 1 peak) KiB"
  ) &
  started="${started:-} $!"
}

expect_leaks_reported() {
  status=0
  for job in $started; do wait $job || status=1; done
  [ $status = 0 ]
}
