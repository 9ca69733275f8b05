#!/bin/sh
# Runs 100 sites and 1,200 flows through the built program, $PROGRAM, with a surge, rolling
# maintenance and a bad network, and checks that the printed table adds up. Then it does the same
# with two of the classes urgent, and less capacity, and once more with guest limits too.
set -eu

awk -v sites=100 -v regions=400 'BEGIN {
  print "{\"ticks\": 200, \"policy\": {\"step\": 2000, \"return_step\": 500},"
  print "\"network\": {\"loss_percent\": 20, \"repeat_percent\": 10, \"max_delay_ticks\": 3},"
  print "\"classes\": {\"chat\": {\"limit_ms\": 20}, \"video\": {\"limit_ms\": 60},"
  print "\"bulk\": {\"limit_ms\": 300}}, \"sites\": {"
  for (s = 0; s < sites; s++) {
    printf "%s\"s%d\": {\"capacity\": 20000, ", (s ? "," : ""), s
    printf "\"maintenance\": [{\"from\": %d, \"until\": %d}]}\n", 30 + s, 40 + s
  }
  print "}, \"regions\": {"
  for (r = 0; r < regions; r++) {
    home = r % sites
    printf "%s\"r%d\": {\"home\": \"s%d\", \"delay_ms\": {", (r ? "," : ""), r, home
    for (s = 0; s < sites; s++) {
      printf "%s\"s%d\": %d", (s ? "," : ""), s, 5 + 3 * (s > home ? s - home : home - s)
    }
    printf "}, \"demand\": {\"chat\": 1000, \"video\": 1000, \"bulk\": 1000}, "
    printf "\"changes\": [{\"at\": 100, \"demand\": {\"video\": %d}}]}\n", (r % 2 ? 1000 : 4000)
  }
  print "}}"
}' > large.json

sed -e 's/"limit_ms": [26]0/&, "urgent": true/g' -e 's/"capacity": 20000/"capacity": 16000/' \
  large.json > urgent.json

limits='"guest_limit": 2000, "changes": [{"at": 120, "guest_limit": 500}]'
sed "s/\"capacity\": 16000/&, $limits/" urgent.json > limited.json

for scenario in large.json urgent.json limited.json; do
  "$PROGRAM" "$scenario" > table

  tr -d , < table | awk '
    $1 ~ /^r[0-9]+$/ {
      rows++
      region = substr($1, 2)
      home = region % 100
      limit = ($2 == "chat" ? 20 : $2 == "video" ? 60 : 300)
      demand = ($2 == "video" && region % 2 == 0 ? 500000 : 200000)
      sum = $NF + 0
      for (s = 0; s < 100; s++) {
        served = $(s + 4) + 0
        sum += served
        if (s != home) away += served
        if (served > 0 && 5 + 3 * (s > home ? s - home : home - s) > limit) bad = $1 " went too far"
      }
      if ($3 != demand || sum != demand) bad = $1 " " $2 " does not add up"
    }
    END {
      if (rows != 1200) bad = "expected 1200 rows, but got " rows
      if (away == 0) bad = "nothing was spilled"
      if (bad) { print bad; exit 1 }
    }'
done

grep -q '^urgent: [0-9,]* of 220,000,000 refused$' table

# A site's row in the timeline holds until its next one. The busiest hosts reach each limit exactly.
"$PROGRAM" limited.json --timeline > timeline
tr -d , < timeline | awk '
  $2 ~ /^s[0-9]+$/ {
    guests = $4 + 0
    if ($1 <= 120) at_change[$2] = guests
    if ($1 < 120 && guests > before) before = guests
    if ($1 >= 120 && guests > after) after = guests
  }
  END {
    for (site in at_change) if (at_change[site] > after) after = at_change[site]
    if (before != 2000 || after != 500) { print "most guests: " before ", then " after; exit 1 }
  }'
