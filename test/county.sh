#!/bin/sh
# Plans a large county's storm with the built program, and checks the rules on what it prints.
set -eu

count=${SEGMENTS:-20000}
hours=${HOURS:-48}

cat > county.json <<'END'
{ "salt_cutoff": 15, "streamside_limit": 120, "sand_rate": 500, "salt_per_gallon": 2.29,
  "chart": [
    { "weather": "dry", "treatment": "none" },
    { "weather": "frost", "treatment": "brine", "rate": 60 },
    { "weather": "snow", "from": 33, "treatment": "plow" },
    { "weather": "snow", "from": 25, "treatment": "salt", "rate": 100 },
    { "weather": "snow", "treatment": "salt", "rate": 250 } ] }
END

awk -v count="$count" -v hours="$hours" 'BEGIN {
  srand(1)
  print "segment,route,feet,lanes,traffic,shade,bridge,stream" > "segments.csv"
  print "segment,hour,air,sun,weather" > "forecast.csv"
  for (s = 0; s < count; s++) {
    printf "seg-%d,R%d,%d,%d,%d,%d,%s,%s\n", s, s % 97, 100 + rand() * 900, 1 + rand() * 4,
      rand() * 30000, rand() * 101, (rand() < 0.05 ? "yes" : "no"),
      (rand() < 0.2 ? "yes" : "no") > "segments.csv"
    offset = rand() * 12
    for (h = 0; h < hours; h++) {
      part = h / hours
      printf "seg-%d,%d,%.1f,%d,%s\n", s, h, 34 - 32 * part + offset + rand(),
        (h % 24 >= 8 && h % 24 < 16 ? rand() * 60 : 0),
        (part < 0.1 ? "dry" : part < 0.2 || part > 0.9 ? "frost" : "snow") > "forecast.csv"
    }
  }
}'

# This is about half of what the storm needs.
tons=$((count * hours / 140))
"$PROGRAM" county.json segments.csv forecast.csv --stock "$tons" > plan.txt

# The order of the rows, and how they arrive, decide which reader is used. The plan is the same.
reordered() { head -n 1 forecast.csv; tail -n +2 forecast.csv | LC_ALL=C sort -s -t , "$@"; }
reordered -k 2,2n > by-hour.csv
reordered -k 3,3 > unsorted.csv
sed 's/^[^,]*/"&"/' forecast.csv > quoted.csv
for file in by-hour.csv unsorted.csv quoted.csv; do
  "$PROGRAM" county.json segments.csv $file --stock "$tons" | cmp - plan.txt
done
cat by-hour.csv | "$PROGRAM" county.json segments.csv /dev/stdin --stock "$tons" | cmp - plan.txt
sed 's/^[^,]*/"&"/' segments.csv > quoted.csv
"$PROGRAM" county.json quoted.csv forecast.csv --stock "$tons" | cmp - plan.txt

tr -d , < plan.txt | awk -v count="$count" -v hours="$hours" -v stock=$((tons * 2000)) '
  function check(holds, rule) { if (!holds) { print rule ": " $0; failed = 1; exit 1 } }
  function hour(time) { return substr(time, 1, 2) + 24 * substr(time, 7) }
  function amount(name,  i) {
    for (i = 3; i <= NF; i++) if ($i == name) return $(i - 2)
    return 0
  }
  function covers(load, used) { return load * 5280 >= used && (load - 1) * 5280 < used }
  function end_segment(  name) {
    for (name in listed) check(covers(listed[name], own[name]), "a segment differs from its lines")
    split("", own)
  }

  /^ROUTE / { route = $2 }
  /^seg-|^TRUCK LOADS/ { end_segment() }
  /^seg-/ {
    segments++
    is_streamside = / stream\)/
    lane_feet = substr($2, 2) * $4
    listed["salt"] = amount("salt"); listed["brine"] = amount("brine")
    listed["sand"] = amount("sand")
  }
  /^  [0-9]/ {
    planned += hour($2) - hour($1)
    at = $4 == "to" ? 6 : 4
    pounds = $at == "salt" ? $(at + 1) : $at == "brine" ? $(at + 1) * 2.29 : 0
    spread = (hour($2) - hour($1)) * $(at + 1) * lane_feet
    own[$at] += spread; used[route, $at] += spread
    check(pounds == 0 || $3 >= 15, "salt below the cutoff")
    check(!is_streamside || pounds <= 120, "salt above the streamside limit")
    cold += /too cold/; capped += /streamside limit/; cut += /shed is short/
  }
  /^R[0-9]/ {
    check(covers($2, used[$1, "salt"]) && covers($3, used[$1, "brine"]) &&
      covers($4, used[$1, "sand"]), "a load differs from its sheet")
    check($6 == $2 + $5, "the salt in brine is left out")
    for (i = 2; i <= 6; i++) total[i] += $i
  }
  /^Total issued/ {
    for (i = 2; i <= 6; i++) check($(i + 1) == total[i], "the loads do not add up")
    issued = $7
  }
  END {
    if (failed) exit 1
    check(segments == count && planned == count * hours, "a segment or an hour is missing")
    check(issued <= stock && issued > 0.99 * stock, "the stock is overdrawn, or left unused")
    check(cold && capped && cut, "the storm did not try every limit")
  }'

# With trucks, the plan gains two sections and is otherwise the same. The smaller hoppers can't
# hold a whole pass.
awk 'BEGIN {
  print "truck,route,hopper,tank"
  for (r = 96; r >= 0; r--) printf "T%d,R%d,%d,%d\n", r, r, 400 + 500 * r, 50 + 40 * r
}' > trucks.csv
"$PROGRAM" county.json segments.csv forecast.csv --stock "$tons" --trucks trucks.csv > trips.txt
awk '/^TRIPS$/ { is_new = 1 } /^TRUCK LOADS$/ { is_new = 0 } !is_new' trips.txt | cmp - plan.txt

sed -n '/^TRIPS$/,$p' trips.txt | tr -d , | awk '
  function check(holds, rule) { if (!holds) { print rule ": " $0; failed = 1; exit 1 } }
  function amount(name,  i) {
    for (i = 3; i <= NF; i++) if ($i == name) return $(i - 2)
    return 0
  }

  /^T[0-9]/ { route = $3; sub(/:/, "", route); r = substr(route, 2) }
  /^  [0-9]+\. / {
    check(amount("salt") + amount("sand") <= 400 + 500 * r, "a hopper is overfilled")
    check(amount("brine") <= 50 + 40 * r, "a tank is overfilled")
    salt[route] += amount("salt"); brine[route] += amount("brine"); sand[route] += amount("sand")
    trips++; split_passes += /mid-pass/
  }
  / loads? / { loads += $2; issued += $4; left = $7 }
  /^R[0-9]/ {
    check($2 == salt[$1] && $3 == brine[$1] && $4 == sand[$1], "a load differs from its trips")
  }
  /^Salt shed/ { check($7 == issued && $10 == left, "the hours do not add up") }
  END {
    if (failed) exit 1
    check(loads == trips, "a trip is never loaded")
    check(split_passes > 0 && split_passes < trips, "the trucks did not try both kinds of trip")
  }'

# Steps of 1 change nothing. These others don't divide any rate, or the streamside limit.
with_steps() {
  sed "s/\"chart\"/\"spreader_step\": $1, \"brine_step\": $2, &/" county.json > dials.json
  "$PROGRAM" dials.json segments.csv forecast.csv --stock "$tons"
}
with_steps 1 1 | cmp - plan.txt
with_steps 45 7 > dials.txt

tr -d , < dials.txt | awk '
  function check(holds, rule) { if (!holds) { print rule ": " $0; failed = 1; exit 1 } }

  /^seg-/ { is_streamside = / stream\)/ }
  /^  [0-9].* (lb|gal)/ {
    at = $4 == "to" ? 6 : 4
    check($(at + 1) % ($at == "brine" ? 7 : 45) == 0, "a rate is between two steps")
    pounds = $at == "salt" ? $(at + 1) : $at == "brine" ? $(at + 1) * 2.29 : 0
    check(!is_streamside || pounds <= 120, "salt above the streamside limit")
    cold += /too cold/; capped += /streamside limit/; cut += /shed is short/
  }
  END {
    if (failed) exit 1
    check(cold && capped && cut, "the storm did not try every limit")
  }'
