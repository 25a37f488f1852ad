# saltplan

saltplan is a command for snowplow dispatchers to run before a storm. You give it the county's
treatment chart, a list of road segments, a forecast and the amount of salt in the shed. It chooses
plowing, brine, salt or sand, with a rate, for every segment in every hour. Then it prints a sheet
for each route, and what each route's truck has to load. If the shed can't cover everything, the
quietest roads get sand instead.

## Planning a storm
Build the program, and run it on the example, whose figures are made up:

    stet build -o tmp/saltplan
    tmp/saltplan example/county.json example/segments.csv example/forecast.csv --stock 1.5

`--stock` is the salt in the shed, in tons of 2,000 lb. The command reads three files.

[example/county.json](example/county.json) has the county's limits on salt, and its chart:

    {
      "salt_cutoff": 15,
      "streamside_limit": 150,
      "sand_rate": 500,
      "salt_per_gallon": 2.29,
      "chart": [
        ...
        { "weather": "light snow", "from": 33, "treatment": "plow" },
        { "weather": "light snow", "from": 25, "treatment": "salt", "rate": 100 },
        { "weather": "light snow", "treatment": "salt", "rate": 200 },
        ...
      ]
    }

[example/segments.csv](example/segments.csv) lists the stretches of road, in driving order:

    segment,route,feet,lanes,traffic,shade,bridge,stream
    Highway 9,Valley,2640,4,14000,0,no,no
    Mill Creek bridge,Valley,300,4,14000,0,yes,yes
    Ridge Road,Hills,2640,2,2200,20,no,no
    Hemlock Lane,Hills,1800,2,150,90,no,no

[example/forecast.csv](example/forecast.csv) has a row for each segment in each hour:

    segment,hour,air,sun,weather
    Highway 9,21,34,0,frost
    Highway 9,22,31,0,light snow
    Highway 9,23,27,0,light snow
    Highway 9,24,22,0,heavy snow
    ...

The command prints [example/plan.txt](example/plan.txt), which starts with a sheet for each route.
A line's rate is for one pass in each of its hours, and `+1` means the next day.

    ROUTE Valley
    Load: 1,664 lb salt, 10 gal brine, 114 lb sand

      From     Until    Pavement °F     Treatment per lane-mile
    ...
    Mill Creek bridge (300 ft, 4 lanes, bridge, stream): 114 lb salt, 10 gal brine, 114 lb sand
      21:00    22:00    33.4            brine 40 gal
      22:00    00:00+1  27.5 to 31.1    salt 100 lb
      00:00+1  02:00+1  17.2 to 22.9    salt 150 lb (streamside limit)
      02:00+1  03:00+1  12.8            sand 500 lb (too cold for salt)

It ends with what each truck loads, and what that leaves in the shed. Add `--loads-only` to leave
out the sheets.

    TRUCK LOADS
    Route         Salt lb  Brine gal  Sand lb  Salt in brine lb  From shed lb
    Valley          1,664         10      114                23         1,687
    Hills             700         40    2,546                92           792
    Total issued    2,364         50    2,660               115         2,479

    Salt shed: 3,000 lb in stock, 2,479 lb issued, 521 lb left.
    SHORT: the full plan needs 3,021 lb. Sand replaces salt on 1 segment, with up to 150 vehicles a day.

The SHORT line only appears when the shed can't cover the full plan. Segments are then cut back one
at a time, quietest first, until the routes' loads fit the stock. With equal traffic, roads go
before bridges, and then later rows before earlier ones. A segment that's cut back gets sand in
place of all its salt and brine, for the whole storm, and its sheet says `(shed is short)`. Here
that's Hemlock Lane.

The exit code is 0 for a plan, even if the shed is short, 2 for bad input, and 3 if the plan
couldn't all be written out.

## Splitting the loads into trips
A truck may not hold its route's whole load. [example/trucks.csv](example/trucks.csv) says how many
pounds each truck's hopper holds, and how many gallons its tank does:

    truck,route,hopper,tank
    Truck 7,Hills,1000,40
    Truck 12,Valley,1000,50

Add `--trucks example/trucks.csv` to the command, and the plan has
[example/trips.txt](example/trips.txt) just before its truck loads, even with `--loads-only`. No
treatment or total changes.

    TRIPS
    Truck 12 on Valley: 3 trips
      1. 21:00 Mill Creek bridge to 00:00+1 Mill Creek bridge: 630 lb salt, 10 gal brine
      2. 01:00+1 Highway 9 to 01:00+1 Mill Creek bridge: 534 lb salt
      ...

    SHED BY HOUR
      21:00 2 loads, 845 lb issued, 2,155 lb left
      23:00 1 load, 100 lb issued, 2,055 lb left
      ...

A truck makes one pass over its route each hour, and visits the segments that get salt, brine or
sand. A trip's line gives its first and last visits, and what to load. The truck reloads before a
pass that it hasn't room for. If even the empty truck can't hold a pass, it reloads on the way too,
and those trips are marked `(mid-pass)`. A single visit that it can't hold is bad input. The message
gives its treatment as a sheet would, such as `sand 500 lb (shed is short)`.

A trip is loaded in the hour of its first visit, and the salt that's issued counts that in brine.

## The files in detail
Temperatures are in °F, from -100 to 150, with at most one decimal. Rates are whole pounds per
lane-mile, or gallons for brine, up to 10,000. [NOTES.md](NOTES.md) has the finer rules.

**The county** is JSON.

| Name | Meaning |
|-|-|
| `salt_cutoff` | The coldest pavement that may get salt or brine. Below it, sand takes their place |
| `streamside_limit` | The most pounds of salt per lane-mile in an hour beside a stream, even as brine |
| `sand_rate` | The rate for sand that takes the place of salt or brine |
| `salt_per_gallon` | Pounds of salt in a gallon of brine, from 0.01 to 3 |
| `spreader_step` | Optional. The step of the dial for salt and sand, in pounds per lane-mile |
| `brine_step` | Optional. The step of the dial for brine, in gallons per lane-mile |
| `chart` | Rows of `weather`, `from`, `treatment` and `rate` |

The county names its own weathers. A row applies to pavement at `from` or warmer, and the first
that fits is used, so list each weather's rows warmest first, and leave `from` off its last. A
treatment is `none`, `plow`, `brine`, `salt` or `sand`, and only the last three have a rate.

A step is a whole number from 1 to 1,000, and is 1 if it's left out. A rate that's between two steps
goes up to the next, so with a step of 25, 110 becomes 125. The sheets show the rate to set, and
everything else is worked out from it. A step that would take `sand_rate` or any row's rate past
10,000 is bad input.

The streamside limit is for each hour, and doesn't cap a whole storm. A rate that would be over it
goes down to the highest step within it, and is marked `(streamside limit)`. So with a limit of 120,
that 110 becomes 100 beside a stream. If even one step is too much, sand is used.

**The segments** are CSV, in driving order.

| Column | Meaning |
|-|-|
| `segment`, `route` | Names. Each segment's is unique, and each route has one truck |
| `feet`, `lanes` | Whole numbers, up to 1,000,000 and 100 |
| `traffic` | Vehicles a day |
| `shade` | Percent, from 0 to 100 |
| `bridge`, `stream` | `yes` or `no` |

**The forecast** is CSV, with a row for every segment in every hour, in any order but one.

| Column | Meaning |
|-|-|
| `segment` | A segment's name |
| `hour` | Hours since midnight on the first day, up to 65,535. So 25 is printed as 01:00+1 |
| `air` | The air's temperature |
| `sun` | Percent of full winter sun, which is 0 at night |
| `weather` | One of the chart's weathers |

One order is refused, because it looks like a day in clock hours. That's when the storm is exactly
hours 0 to 23, and the rows for the first segment in the segments file, as they come in the
forecast, start at an hour other than 0, go up by one to 23, and then go up by one from 0. The next
day starts at 24, so number 18 to 23 and then 0 to 17 as 18 to 41. Sorting the rows only hides the
mistake: the file is then accepted, and its first evening is planned last.

**The trucks** are CSV, with exactly one row for every route, in any order.

| Column | Meaning |
|-|-|
| `truck` | A name, which is unique |
| `route` | A route's name |
| `hopper` | Whole pounds of salt and sand together, from 1 to 1,000,000 |
| `tank` | Whole gallons of brine, from 0 to 1,000,000 |

## Rounding
A route's salt, brine and sand are each what its sheet spreads in the whole storm, rounded up once
to a whole pound or gallon. Its salt in brine is its whole gallons times `salt_per_gallon`, rounded
up. The shed has to cover those loads. A segment's own line is rounded up by itself, so the lines
may add up to more than the route's load.

A trip's load is less than a pound or a gallon from what it spreads. The fraction that's left over
stays on the truck, and a later trip may need it. That fraction doesn't count against the hopper or
the tank.

## The pavement estimate
Pavement tends toward the air's temperature, plus up to 10° for sun that isn't shaded, plus 0.1° for
each 1,000 vehicles a day (up to 2°), less 2° on a bridge. It starts there. In each later hour a
road closes half of the gap, and a bridge three quarters. These are rules of thumb, so check them
against road sensors before you rely on the cutoff.

The estimate is kept in tenths of a degree. The sun's part is rounded down to a tenth, and only
whole thousands of vehicles count. Each hour, the gap that remains is rounded toward zero, to a
tenth. So a road that warms from 14.9° toward 15.0° is at 15.0° and not 14.95°, and may be salted at
a cutoff of 15.

The estimate knows nothing of the hours before the forecast's first. A forecast that starts in
mid-storm forgets how cold the pavement already is, and may salt an hour that a longer one would
sand.

## What's proved
Stet's compiler proves the rules below for every input. They're about the plan that's worked out
from your files, as the program read them, and about its estimate of the pavement. Most of the
reading and the printing is only tested, as the next section says.

You can rely on these in every plan:
- No salt or brine goes on pavement that's estimated to be colder than the cutoff.
- No segment beside a stream gets more salt in an hour than the limit, even as brine.
- The salt that's issued, with that in the brine, never exceeds the stock.
- A route's load covers what its sheet spreads, with less than a pound or a gallon over, and so do
  the amounts on a segment's own line. The routes' loads add up exactly to the total issued.
- Nobody is cut back if the stock covers the routes' loads. Otherwise segments are cut back in the
  order that's given above, and the loads wouldn't fit if the last of them had kept its salt.
- The figures for the SHORT line are what the full plan needs, the number of segments that lost
  salt, and the traffic of the busiest that was cut back.
- Every rate is one that its dial can be set to.
- The fast code chooses the same treatments and rates as a short, plain version of the rules does,
  apart from the sand for segments that are cut back.

With `--trucks`, you can also rely on these:
- No trip's load is more than its truck's hopper or tank holds.
- Every visit is in exactly one trip, in order, and every trip has a visit.
- A trip's salt, brine and sand are each less than a pound or a gallon from what it spreads, and a
  truck that keeps what's left over never runs dry.
- A route's trips add up exactly to its load. Each hour counts the trips that start in it and their
  salt, and the hours' salt adds up to the total issued.
- A truck only reloads before a pass that it hasn't room for, or before a visit that would overfill
  it. It never reloads in the middle of a pass that it could have carried whole.
- If a visit is refused as too big, it's in the plan, and the empty truck can't hold it.

Some of the reading and the printing is proved too:
- A rate in the chart, or `sand_rate`, goes up to its dial's next step if it's between two. Nothing
  else about the county changes, and that only fails if a rate would pass 10,000.
- When a sorted forecast is read in the quickest way, each segment's forecast for each hour comes
  from a line with that name and that hour, so long as the file isn't changing.
- Once any other forecast's rows have been read, each goes to its own segment and hour. None is
  repeated, and no segment is left without an hour.
- A segment's text has its name and its load, and then lines that cover all of its hours in order.
  Each line has the plan's treatment, rate and reason, and its hours' coldest and warmest pavement.

Once the treatments are chosen, a plan is always made, unless a total is too large for 64 bits. The
proofs take Stet's libraries on trust, such as those for sorting and for parallel loops.

## What's only tested
These have tests but no proof, so a mistake in a case that nobody tried could get through.
- The plain version follows the chart and the pavement model above. A rate that's lowered beside a
  stream is the highest step within the limit, and steps of 1 give the same plan as no steps.
- The county, the segments, the trucks and the stock are read correctly. That includes which route
  a segment is on, and which truck a route gets.
- The forecast is read in full, with no row passed over, and means the same in any order or layout
  that's accepted. A quick reading is thrown away if the file changes meanwhile.
- Spaces, blank rows and extra columns make no difference to the plan.
- Bad input is refused with the right message. That includes a forecast in clock hours, but no
  other order, and naming the first visit that's too big.
- Segments are printed in order under their routes' headings, and all of the output is written.
- TRIPS, SHED BY HOUR, TRUCK LOADS and the lines about the shed print the plan's figures correctly,
  with the `(mid-pass)` mark and the stock that's left.

The tests also run generated storms through the whole program, with and without trucks and steps,
and compare what it prints with a plain model's plan.

A few things are checked on every run instead, and a failed check stops it. Those are the indexes
and sums that aren't proved, that every treatment and rate is one that the county's file allows,
and, for trips, that all segments have the same number of hours.

## Speed
The program uses every core, and works on 32 segments at a time in SIMD lanes. These times are for
300,000 segments and 96 hours (1.2 GB, already in the system's cache), with 140 MB of sheets printed
to a file, on four cores with AVX-512. slow/storm.sh makes that storm and times the first two.

| The forecast's rows | Time | Memory | Read by |
|-|-|-|-|
| Segment by segment | 0.10 s | 39 MB | src/sorted.stet |
| Hour by hour | 0.12 s | 39 MB | src/sorted.stet |
| Shuffled | 2.5 s | 580 MB | `forecast.scan` |

The first two need the segments in the same order as in their own file, and the hours in order.
About half of their time is the system reading and writing. Any other order takes from about 0.5 s
up to the third. A storm of more than about two weeks that's listed by segment is read that way too.

A forecast with quotes, padding, blank rows or other columns than those above, in that order, is
read whole by the CSV library on one core, which takes about 8 s and 1.8 GB, or 14 s if there are
spaces beside its quotes. So is one with a bad row, to say what's wrong. A forecast from a pipe is
held in memory.

With ten-ton trucks, that storm takes under a second, even if it's all one route. Each trip is held
in memory until it's printed. So if every one of its 28.8 million visits is a trip of its own, it
takes about 3 s and 1.4 GB, and prints 3 GB.

## Working on the code
`stet prove` checks the proofs, and `stet test --scripts` runs the tests. The end-to-end tests are
in src/main.tests, and the lemmas that the proofs use are mostly in src/proofs/.

| To see | Read |
|-|-|
| The plain version of the rules | src/plain.stet |
| What's proved of a plan | The claims of `Plan` in src/plan.stet, and of `Work.load` in src/work.stet |
| What's proved of the trips | The claims in src/dispatch.stet and src/trips.stet |
| What's proved of the dials' steps | The claims of `on_dials` in src/county.stet |
| What's proved of the forecast | The claims in src/sorted.stet and src/forecast.stet |
| What a forecast's row means, and what a sheet has to say | src/spelling.stet and src/layout.stet |
| Exact amounts, and how they're rounded to loads | src/usage.stet and src/load.stet |
| The plain model that the tests compare with | src/model.tests |
