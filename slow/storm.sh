#!/bin/sh
# Times a four-day storm over 300,000 segments, listed by segment and by hour, and checks that both
# give the same plan. Then it times the first with ten-ton trucks. It writes 3 GB in the current
# folder, and reuses the inputs if they're there.
#
#     stet build -o tmp/saltplan && cd tmp && PROGRAM=./saltplan ../slow/storm.sh
set -eu

county=$(dirname "$0")/../example/county.json

[ -e by-hour.csv ] || awk -v count="${SEGMENTS:-300000}" '
  function row(s, h, file,  part, noise, daylight) {
    part = (h + delay[s]) / 96
    noise = (s * 7919 + h * h * 104729 + s * h * 31) % 1009 / 1009
    daylight = h % 24 >= 8 && h % 24 <= 16 ? sin((h % 24 - 7) * 0.314) : 0
    printf "%s,%d,%.1f,%d,%s\n", name[s], h,
      34 - 26 * h / 95 + offset[s] + 2 * sin((h % 24 - 9) * 0.262) + noise - 0.5,
      daylight * (part < 0.2 || part > 0.85 ? 80 : 25) * (0.8 + 0.4 * noise),
      (part < 0.12 || part >= 0.87 ? "dry" : part < 0.25 ? "frost" : \
        part < 0.5 || part >= 0.75 ? "light snow" : "heavy snow") > file
  }

  BEGIN {
    srand(1)
    print "segment,route,feet,lanes,traffic,shade,bridge,stream" > "segments.csv"
    for (s = 0; s < count; s++) {
      if (part == parts) {
        road++; part = 0; parts = 10 + int(rand() * 100)
        kind = rand() < 0.8 ? "County Road" : "Township Road"
        traffic = int(exp(4 + 2 * (rand() + rand() + rand())))
        warmth = rand() * 4 - 2; lateness = rand() * 6 - 3
      }
      if (s >= route_end) { route++; route_end = s + 200 + rand() * 100 }

      name[s] = kind " " road " part " (++part)
      offset[s] = warmth + rand() - 0.5; delay[s] = lateness + rand()
      printf "%s,Route %d,%d,%d,%d,%d,%s,%s\n", name[s], route, 60 + rand() * 741,
        (traffic > 6000 ? 4 : 2), traffic, rand() * rand() * 100, (rand() < 0.03 ? "yes" : "no"),
        (rand() < 0.125 ? "yes" : "no") > "segments.csv"
    }

    print "segment,hour,air,sun,weather" > "by-segment.csv"
    for (s = 0; s < count; s++) for (h = 0; h < 96; h++) row(s, h, "by-segment.csv")
    print "segment,hour,air,sun,weather" > "by-hour.csv"
    for (h = 0; h < 96; h++) for (s = 0; s < count; s++) row(s, h, "by-hour.csv")
  }'

# The shed holds two thirds of the pounds that the full plan needs.
tons=$("$PROGRAM" "$county" segments.csv by-segment.csv --stock 0 --loads-only |
  tr -d , | awk '/^SHORT/ { printf "%d", $6 / 3000 }')

for layout in by-segment by-hour; do
  rm -f $layout.txt
  env time -f "$layout: %e s, %M KB" \
    "$PROGRAM" "$county" segments.csv $layout.csv --stock "$tons" > $layout.txt
done

cmp by-segment.txt by-hour.txt

awk -F , 'NR == 1 { print "truck,route,hopper,tank" }
  NR > 1 && !seen[$2]++ { print "Truck " (++count) "," $2 ",20000,1000" }' segments.csv > trucks.csv
rm -f trips.txt
env time -f "with trucks: %e s, %M KB" \
  "$PROGRAM" "$county" segments.csv by-segment.csv --stock "$tons" --trucks trucks.csv > trips.txt
