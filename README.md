# saltplan

Chooses a winter treatment and a spreading rate for every road segment and forecast hour, from the
county's own chart. It prints a sheet for each route and the load for each truck. If the salt shed
can't cover everything, the quietest roads get sand instead.

    stet build -o tmp/saltplan
    tmp/saltplan example/county.json example/segments.csv example/forecast.csv --stock 1.5

That prints [example/plan.txt](example/plan.txt), which has lines like these:

    Mill Creek bridge (300 ft, 4 lanes, bridge, stream): 114 lb salt, 10 gal brine, 114 lb sand
      21:00    22:00    33.4            brine 40 gal
      22:00    00:00+1  27.5 to 31.1    salt 100 lb
      00:00+1  02:00+1  17.2 to 22.9    salt 150 lb (streamside limit)
      02:00+1  03:00+1  12.8            sand 500 lb (too cold for salt)

A line's rate is for one pass in each of its hours. `--stock` is in tons of 2,000 lb, and
`--loads-only` leaves out the sheets. The exit code is 0 for a plan, even if the shed is short, 2
for bad input, and 3 if the plan couldn't all be written out.

A route's salt, brine and sand are each what its sheet spreads in the whole storm, rounded up once.
Its salt in brine is its whole gallons times `salt_per_gallon`, rounded up. The shed has to cover
those loads. A segment's own line is rounded up by itself, so the lines may add up to more than the
route's load.

## Trips
`--trucks FILE` splits each route's load into trips that its truck can carry. It changes no treatment
or total. With `--trucks example/trucks.csv`, the plan above has
[example/trips.txt](example/trips.txt) just before its truck loads, even with `--loads-only`:

    TRIPS
    Truck 12 on Valley: 3 trips
      1. 21:00 Mill Creek bridge to 00:00+1 Mill Creek bridge: 630 lb salt, 10 gal brine
      2. 01:00+1 Highway 9 to 01:00+1 Mill Creek bridge: 534 lb salt
      ...

    SHED BY HOUR
      21:00 2 loads, 845 lb issued, 2,155 lb left
      23:00 1 load, 100 lb issued, 2,055 lb left
      ...

A truck makes one pass over its route each hour, and visits the segments that get salt, brine or
sand. A trip's line gives its first and last visits, and what to load. The truck reloads before a
pass that it hasn't room for. If even the empty truck can't hold a pass, it reloads on the way too,
and those trips are marked `(mid-pass)`. A single visit that it can't hold is bad input. The message
gives its treatment as a sheet would, such as `sand 500 lb (shed is short)`.

A trip's load is less than a pound or a gallon from what it spreads. The fraction that's left over
stays on the truck, and a later trip may need it.

A trip is loaded in the hour of its first visit, and the salt that's issued counts that in brine.
NOTES.md has the exact rules.

## The files
Temperatures are in °F, from -100 to 150, with at most one decimal. Rates are whole pounds per
lane-mile, or gallons for brine, up to 10,000. The example's figures are made up.

**The county** is JSON.

| Name | Meaning |
|-|-|
| `salt_cutoff` | The coldest pavement that may get salt or brine. Below it, sand takes their place |
| `streamside_limit` | The most pounds of salt per lane-mile in an hour beside a stream, even as brine |
| `sand_rate` | The rate for sand that takes the place of salt or brine |
| `salt_per_gallon` | Pounds of salt in a gallon of brine, from 0.01 to 3 |
| `spreader_step` | Optional. The step of the dial for salt and sand, in pounds per lane-mile |
| `brine_step` | Optional. The step of the dial for brine, in gallons per lane-mile |
| `chart` | Rows of `weather`, `from`, `treatment` and `rate` |

The county names its own weathers. A row applies to pavement at `from` or warmer, and the first
that fits is used, so list each weather's rows warmest first, and leave `from` off its last. A
treatment is `none`, `plow`, `brine`, `salt` or `sand`, and only the last three have a rate.

A step is a whole number from 1 to 1,000, and is 1 if it's left out. A rate that's between two steps
goes up to the next, so with a step of 25, 110 becomes 125. The sheets show the rate to set, and
everything else is worked out from it. A step that would take `sand_rate` or any row's rate past
10,000 is bad input.

The streamside limit still holds. A rate that would be over it goes down to the highest step within
it, and is marked `(streamside limit)`. So with a limit of 120, that 110 becomes 100 beside a
stream. If even one step is too much, sand is used.

**The segments** are CSV, in driving order.

| Column | Meaning |
|-|-|
| `segment`, `route` | Names. Each segment's is unique, and each route has one truck |
| `feet`, `lanes` | Whole numbers, up to 1,000,000 and 100 |
| `traffic` | Vehicles a day |
| `shade` | Percent, from 0 to 100 |
| `bridge`, `stream` | `yes` or `no` |

**The forecast** is CSV, with a row for every segment in every hour, in any order but one.

| Column | Meaning |
|-|-|
| `segment` | A segment's name |
| `hour` | Hours since midnight on the first day, up to 65,535. So 25 is printed as 01:00+1 |
| `air` | The air's temperature |
| `sun` | Percent of full winter sun, which is 0 at night |
| `weather` | One of the chart's weathers |

One order is refused, because it looks like a day in clock hours. That's when the storm is exactly
hours 0 to 23, and the rows for the first segment in the segments file, as they come in the
forecast, start at an hour other than 0, go up by one to 23, and then go up by one from 0. The next
day starts at 24, so number 18 to 23 and then 0 to 17 as 18 to 41. Sorting the rows only hides the
mistake: the file is then accepted, and its first evening is planned last.

**The trucks** are CSV, with exactly one row for every route, in any order.

| Column | Meaning |
|-|-|
| `truck` | A name, which is unique |
| `route` | A route's name |
| `hopper` | Whole pounds of salt and sand together, from 1 to 1,000,000 |
| `tank` | Whole gallons of brine, from 0 to 1,000,000 |

## The pavement estimate
Pavement tends toward the air's temperature, plus up to 10° for sun that isn't shaded, plus 0.1° for
each 1,000 vehicles a day (up to 2°), less 2° on a bridge. It starts there. In each later hour a
road closes half of the gap, and a bridge three quarters. These are rules of thumb, so check them
against road sensors before you rely on the cutoff.

The estimate is kept in tenths of a degree. The sun's part is rounded down to a tenth, and only
whole thousands of vehicles count. Each hour, the gap that remains is rounded toward zero, to a
tenth. So a road that warms from 14.9° toward 15.0° is at 15.0° and not 14.95°, and may be salted at
a cutoff of 15.

The estimate knows nothing of the hours before the forecast's first. A forecast that starts in
mid-storm forgets how cold the pavement already is, and may salt an hour that a longer one would
sand.

## Speed
It uses every core, and works on 32 segments at a time in SIMD lanes. These times are for 300,000
segments and 96 hours (1.2 GB, already in the system's cache), with 140 MB of sheets printed to a
file, on four cores with AVX-512. slow/storm.sh makes that storm and times the first two.

| The forecast's rows | Time | Memory | Read by |
|-|-|-|-|
| Segment by segment | 0.10 s | 37 MB | src/sorted.stet |
| Hour by hour | 0.12 s | 37 MB | src/sorted.stet |
| Shuffled | 2.5 s | 580 MB | `forecast.scan` |

The first two need the segments in the same order as in their own file, and the hours in order. About
half of their time is the system reading and writing. Any other order takes from about 0.5 s up to
the third. A storm of more than about two weeks that's listed by segment is read in that way too.

A forecast with quotes, padding, blank rows or other columns than those above, in that order, is
read whole by the CSV library on one core, which takes about 8 s and 1.8 GB, or 14 s if there are
spaces beside its quotes. So is one with a bad row, to say what's wrong. A forecast from a pipe is
held in memory.

With ten-ton trucks, that storm takes under a second, even if it's all one route. Each trip is held
in memory until it's printed. So if every one of its 28.8 million visits is a trip of its own, it
takes about 3 s and 1.4 GB, and prints 3 GB.

## What's proved
**Every finished plan** keeps these rules, for the county, the segments and the stock as they were
read. They're the claims of `Plan` in src/plan.stet, and of `Work.load` in src/work.stet.
- In every hour of its forecast, a segment gets the treatment and rate that the plain version in
  src/plain.stet chooses. If it's cut back, sand takes the place of salt and brine.
- No salt or brine is assigned where the estimated pavement is below the cutoff, and no segment
  beside a stream gets more salt in an hour than the limit.
- Every rate is a whole number of its dial's steps, including sand that takes the place of salt or
  brine, and a rate that's lowered beside a stream.
- A route's load covers what its rates spread, with less than a pound or a gallon over, and so do
  the amounts on a segment's own line. The salt in brine is that in the whole gallons, rounded up.
  The routes' loads add up exactly to the total issued.
- The salt issued, with that in the brine, never exceeds the stock.
- Nothing is cut back if the stock covers the routes' loads.
- Otherwise the quietest segments go first. With equal traffic, roads go before bridges, and then
  later rows before earlier ones. The routes' loads wouldn't fit the stock if the last one that was
  cut back had kept its salt.
- The figures for the SHORT line are what the full plan needs, the number of segments that lost
  salt, and the traffic of the busiest that was cut back.

Once the treatments are chosen, a plan is always made, unless a total is too large for 64 bits.

**The chart's rates** and `sand_rate` go up to the next step if they're between two, and nothing
else about the county changes. Raising a rate fails only if it would pass 10,000. These are the
claims of `on_dials` in src/county.stet. That each hour then gets the right row's rate is only
tested.

**The trips** keep these rules, for the trucks as they were read. They're the claims of `make` and
`Dispatch` in src/dispatch.stet, and of `Trip` and `Trips` in src/trips.stet.
- No trip's load is more than its truck's hopper or tank holds. That doesn't count the fraction of
  a pound or a gallon that's left on the truck from the trip before.
- Every visit is in exactly one trip, in order, and every trip has a visit.
- A trip's load is the sum of its visits' shares. A share is what that visit adds to the route's
  rounded-up amount for the storm so far.
- A trip's salt, brine and sand are each less than a pound or a gallon from what it spreads. By the
  end of every trip, the truck has loaded all that it has spread, and less than a pound or a gallon
  more. So it never runs dry, if it keeps what's left over.
- A route's trips add up exactly to its load, and the hours' salt to the total issued. Each hour has
  the number and the salt of the trips whose first visit is in it.
- A truck never reloads in the middle of a pass that it could have carried whole. It only reloads
  before a pass that it hasn't room for, or before a visit that would overfill it.
- If a visit is refused as too big, it's in the plan, and the empty truck can't hold it.

**The forecast.** src/spelling.stet says what a row means.
- When the reader for sorted forecasts accepts a file, each segment's forecast for each hour comes
  from a line with that name and that hour. This assumes that the file isn't changing.
- The quick reader for other orders reads the file in pieces. Every row that it finds in a piece is
  a line of that piece.
- Once that reader or the CSV library has read the rows and looked up their names, each goes to its
  own segment and hour. None is repeated, and no segment is left without an hour.

**The sheets.** src/layout.stet says what the text has to be. The text that's written for a segment
has its name and its load, and then lines that cover all of its hours in order. Each line has the
plan's treatment, rate and reason for its hours, and their coldest and warmest pavement.

The proofs take Stet's libraries on trust, such as those for sorting and for parallel loops.

## What's only tested
- That the plain version follows the chart and the pavement model above, and that a rate that's
  lowered beside a stream is the highest step within the limit.
- Reading the county, the segments and the stock. That includes the steps and the message for a bad
  one, which route a segment is on, and that the quick reader of segments agrees with the CSV
  library.
- That steps of 1 give the same plan as leaving them out.
- Reading the trucks, and giving each route its own.
- That the visit that's refused is the first one that's too big, and the message for it.
- That a forecast in clock hours is refused, and no other order is.
- The text of TRIPS and SHED BY HOUR, including the `(mid-pass)` mark and the stock that's left.
- That a forecast's row means the same when the CSV library reads it, including which segment and
  weather it names. The three readers are compared on generated files, both whole and damaged.
- That spaces, blank rows and extra columns make no difference to the plan.
- That the quick readers accept the usual files, and pass over no row. For the sorted reader, that
  includes finding the storm's first and last hours, and noticing an extra row. For the other, it's
  cutting the file into pieces.
- That a scan is thrown away if its file changes meanwhile.
- Putting the segments' text in order under their routes' headings, the table of truck loads, the
  lines about the shed, and writing it all out.

Generated storms are also run through the whole program, with and without trucks and steps, and
compared with a plain model in src/model.tests.

Reading, choosing, splitting into trips and printing check their indexes and overflow at run time,
where those aren't proved. It's also checked at run time that every treatment and rate that's chosen
is on the list that src/menu.stet makes from the chart, and, for trips, that all segments have the
same number of hours. A failed check stops the run.
