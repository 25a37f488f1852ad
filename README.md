# saltplan

Chooses a winter treatment and a spreading rate for every road segment and forecast hour, from the
county's own chart. It prints a sheet for each route and the load for each truck. If the salt shed
can't cover everything, the quietest roads get sand instead.

    stet build -o tmp/saltplan
    tmp/saltplan example/county.json example/segments.csv example/forecast.csv --stock 1.5

That prints [example/plan.txt](example/plan.txt), which has lines like these:

    Mill Creek bridge (300 ft, 4 lanes, bridge, stream): 114 lb salt, 10 gal brine, 114 lb sand
      21:00    22:00    33.4            brine 40 gal
      22:00    00:00+1  27.5 to 31.1    salt 100 lb
      00:00+1  02:00+1  17.2 to 22.9    salt 150 lb (streamside limit)
      02:00+1  03:00+1  12.8            sand 500 lb (too cold for salt)

A line's rate is for one pass in each of its hours. `--stock` is in tons of 2,000 lb, and
`--loads-only` leaves out the sheets. The exit code is 0 for a plan, even if the shed is short, and
2 for bad input.

## The files
Temperatures are in °F, from -100 to 150, with at most one decimal. Rates are whole pounds per
lane-mile, or gallons for brine, up to 10,000. The example's figures are made up.

**The county** is JSON.

| Name | Meaning |
|-|-|
| `salt_cutoff` | The coldest pavement that may get salt or brine. Below it, sand takes their place |
| `streamside_limit` | The most pounds of salt per lane-mile in an hour beside a stream, even as brine |
| `sand_rate` | The rate for sand that takes the place of salt or brine |
| `salt_per_gallon` | Pounds of salt in a gallon of brine, from 0.01 to 3 |
| `chart` | Rows of `weather`, `from`, `treatment` and `rate` |

The county names its own weathers. A row applies to pavement at `from` or warmer, and the first
that fits is used, so list each weather's rows warmest first, and leave `from` off its last. A
treatment is `none`, `plow`, `brine`, `salt` or `sand`, and only the last three have a rate.

**The segments** are CSV, in driving order.

| Column | Meaning |
|-|-|
| `segment`, `route` | Names. Each segment's is unique, and each route has one truck |
| `feet`, `lanes` | Whole numbers, up to 1,000,000 and 100 |
| `traffic` | Vehicles a day |
| `shade` | Percent, from 0 to 100 |
| `bridge`, `stream` | `yes` or `no` |

**The forecast** is CSV, with a row for every segment in every hour, in any order.

| Column | Meaning |
|-|-|
| `segment` | A segment's name |
| `hour` | Hours since midnight on the first day, up to 65,535. So 25 is printed as 01:00+1 |
| `air` | The air's temperature |
| `sun` | Percent of full winter sun, which is 0 at night |
| `weather` | One of the chart's weathers |

## The pavement estimate
Pavement tends toward the air's temperature, plus up to 10° for sun that isn't shaded, plus 0.1° for
each 1,000 vehicles a day (up to 2°), less 2° on a bridge. It starts there. In each later hour a
road closes half of the gap, and a bridge three quarters. These are rules of thumb, so check them
against road sensors before you rely on the cutoff.

## Speed
It uses every core, and works on 32 segments at a time in SIMD lanes. These times are for 300,000
segments and 96 hours (1.2 GB, already in the system's cache), with 140 MB of sheets printed to a
file, on four cores with AVX-512. slow/storm.sh makes that storm and times the first two.

| The forecast's rows | Time | Memory | Read by |
|-|-|-|-|
| Segment by segment | 0.10 s | 34 MB | src/sorted.stet |
| Hour by hour | 0.12 s | 35 MB | src/sorted.stet |
| Shuffled | 2.5 s | 580 MB | `forecast.scan` |

The first two need the segments in the same order as in their own file, and the hours in order. About
half of their time is the system reading and writing. Any other order takes from about 0.5 s up to
the third. A storm of more than about two weeks that's listed by segment is read in that way too.

A forecast with quotes, padding, blank rows or other columns than those above, in that order, is
read whole by the CSV library on one core, which takes about 5 s and 1.8 GB. So is one with a bad
row, to say what's wrong. A forecast from a pipe is held in memory.

## What's proved
These hold from the inputs as they were read:
- The SIMD code gives the same temperature, treatment and rate as the plain version in
  src/plain.stet, for every segment and hour that it's given.
- Those choices have no salt or brine where the estimated pavement is below the cutoff, and no more
  salt in an hour beside a stream than the limit.
- Each segment's load covers the hours and rates that were stored for it, with less than a pound or
  a gallon over.
- The routes' loads add up exactly to the total issued.
- No segment is cut back while a quieter one isn't, and the orders for one that's cut back have no
  salt or brine.

That the salt issued, with that in the brine, is within the stock is checked on every run, before
anything is printed.

These are stated as claims, but so far only tested:
- The choices are stored unchanged, as runs of hours with the same orders. The sheets and the loads
  come from those runs, so the cutoff and the streamside limit rely on this too.
- A route's load is the sum of its segments', and so is the total.
- Nothing is cut back if the stock is enough. Otherwise the rest fit the stock, and what's left in
  the shed couldn't cover the last segment that was cut back.

These are only tested too: reading the files and the stock, that the quick readers agree with the CSV
library, that each segment gets its own forecast, printing the plan, which of two equally busy
segments is cut back, and that the plain version follows the chart and the model above. Generated
storms are also run through the whole program, and compared with a plain model in src/model.tests.
Indexes and overflow are checked at run time where they aren't proved.
