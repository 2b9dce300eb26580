#!/bin/sh
# Plays whole games with the built program, $PROGRAM, and checks the reports as they're printed.
set -eu

# Each round digs a layer at three spots, and then tries to pay for every find. That's up to eight
# jobs, so fifteen rounds are enough to run out of days or layers. The first seven, which last until
# day 19 at most, use "date", and the other eight use "rush". Most games then have both queued and
# rushed samples: with more rounds of "date", the grant is often gone before the first "rush".
for site in $(seq 1 100); do
  {
    for verb in date date date date date date date rush rush rush rush rush rush rush rush; do
      printf 'dsr b\ndsr c\ndr d\n'
      printf "$verb %s\n" $(seq 1 60)
    done
    for _ in $(seq 1 30); do echo next; done
    for find in $(seq 1 60); do echo "date $find"; done
    printf 'look\nfinds\nnotes\nhelp\nfinish\n'
  } | "$PROGRAM" --site "$site" > out
  grep -q '^The builders are back' out
  grep -q '^Score: ' out

  # Each sample that was sent is reported once.
  sent=$(sed -n 's/^#\([0-9]*\) .* goes to the lab .*/\1/p' out | sort -n)
  [ "$sent" = "$(sed -n 's/^The lab reports on #\([0-9]*\),.*/\1/p' out | sort -n)" ]

  # A line of the true history begins with the year, and ends with the report's range.
  sed -n '/^THE TRUE HISTORY/,/^$/p' out | awk -v site="$site" '
    / [0-9]+ to [0-9]+$/ { ranges++; if ($1 < $(NF - 2) || $1 > $NF) wrong = $0 }
    / [0-9]+ or later$/  { ranges++; if ($1 < $(NF - 2)) wrong = $0 }
    / by [0-9]+$/        { ranges++; if ($1 > $NF) wrong = $0 }
    END { if (wrong || !ranges) { print "site " site ": a wrong range, or none: " wrong; exit 1 } }'
done

# A line that isn't text, and a very long one, are refused, and the game goes on.
{
  printf '\377\376\n'
  head -c 5000000 /dev/zero | tr '\0' x
  printf '\ndraw a\n'
} | "$PROGRAM" --site 7 > out
[ "$(grep -c 'Nothing was done' out)" = 2 ]
grep -q '^Drew ' out

# A slip at the end of a very long line costs no layer, and a long run of "next" costs no day.
awk 'BEGIN {
  printf "r"; for (i = 0; i < 200000; i++) printf " c d e"; print " d b"
  printf "dsr b"; for (i = 0; i < 200000; i++) printf ", next"; print ""
}' | "$PROGRAM" --site 7 > out
grep -q '^"d" there could be spot D' out
[ "$(grep -c '^That day has already ended' out)" = 200000 ]
grep -q '^Day 2 of 30. 3 diggers free' out

# A sample that's named again and again is paid for once, and reported once.
awk 'BEGIN {
  printf "dsr b"; for (i = 0; i < 200000; i++) printf ", rush 2, date 2"; print ""
}' | "$PROGRAM" --site 7 > out
[ "$(grep -c '^Find #2 is already at the lab' out)" = 399999 ]
[ "$(grep -c '^The lab reports on #2' out)" = 1 ]
grep -q '^Day 2 of 30. 3 diggers free, £200' out

# A layer that's named again and again is sieved once at each spot, and a long run of removals stops
# when it's gone.
awk 'BEGIN {
  printf "s"; for (i = 0; i < 200000; i++) printf " 106"; print ""
  printf "r"; for (i = 0; i < 200000; i++) printf " 106"; print ""
}' | "$PROGRAM" --site 7 > out
[ "$(grep -c '^The top layer at [DEF] is already sieved' out)" = 599997 ]
[ "$(grep -c '^Removed fire 106' out)" = 3 ]
grep -q "^Layer 106 isn't uncovered anywhere" out
grep -q '^Day 3 of 30. 3 diggers free' out
