# Reviews

## 2027-01-07, after the dials' steps (7ff82ff)
**No bug was found.**

### What was tried
- About 6,300 generated storms, against a separate model of the rules in README.md and NOTES.md.
  They varied the steps, limits, ties, stock, trucks, row order, quoting, line endings and pipes.
  Every plan matched, apart from padding, which wasn't compared. Every missing or repeated row, step
  that took a rate past 10,000, and visit that was too big was refused.
- Odd numbers, names and headers, bad steps, and a file that's empty or given in another's place.
- Links, slow pipes and a full disk. A 1.2 GB forecast that was replaced, overwritten, cut or
  removed during the run gave the old file's total, the new one's or a refusal.
- 300,000 segments for 96 hours with steps and trucks (0.3 s), 300,000 routes, 32,768 weathers, and
  65,536 hours at the largest rate, length and width.

### For the owner to decide
Each of these follows the written rules, but could hurt a user.

1. **A trip's load can be well under what its pass spreads.** Take 200 segments of 100 ft and two
   lanes, brine at 40 gal for four hours, and a 400 gal tank. Each pass spreads 303 gal, but the
   trips load 400, 400, 200 and 400. The third only works if the truck kept what earlier trips left
   over, and the sheet doesn't say so. Yet if it keeps the first trip's 97 gal, the second's 400
   doesn't fit. Should a trip cover its own passes, or allow for what's still on the truck?
2. **Rounding for each segment can cut roads back when the shed could cover them.** For one hour on
   those roads, with 2.29 lb of salt in a gallon, the rates spread 694 lb. With `--stock 0.4`
   (800 lb), the plan says that it needs 1,000 lb, and 40 segments get sand. Should amounts be
   rounded once for each route instead?
3. **Beside a stream, a step can lower a rate that was within the limit.** This is the open question
   in NOTES.md. With a limit of 120 lb, `spreader_step` 25 turns salt 110 into 100, and `brine_step`
   60 turns brine 40 (92 lb of salt) into sand. Both are marked "(streamside limit)".
4. **A file that's cut short can still give a plan, with no warning.** The example's forecast,
   listed by hour and cut after three hours, issues 763 lb where the storm needs 3,022. You've
   accepted that. But a cut inside the last cell passes too: if the chart has both "snow" and "snow
   heavy", the second can be read as the first. Should a last line with no ending get a warning?

## 2027-01-07, a second look at the same code (14a5555)
**No bug was found.**

### What was tried
- About 1,700 generated counties, each in three row orders, against a new model. The whole output
  matched byte for byte, with its padding. They sat on the code's own edges: 32, 256, 1,024 and
  4,096 segments, 128 hours, hours that gain a digit, names of about 32, 254 and 1,100 bytes,
  weathers that end alike or are about 16 bytes long, and charts of hundreds of rows. A forecast
  with a row dropped or repeated was always refused.
- Those ran on one to four cores, and 90 of them under valgrind, which has no AVX-512.
- What spreadsheets write: byte-order marks, lone CRs, UTF-16, 17,000 empty columns, notes that span
  lines or look like rows, ditto marks, a file pasted twice, and 15 kinds of space around a name.
  Each gave the right plan or a refusal.
- Output to a terminal, to a non-blocking pipe, past a file-size limit, and across a stop and a
  resume. Input from a deleted file.
- A 1.2 GB forecast with a missing row, an unclosed quote or a mistyped hour (refused in about 5 s,
  with up to 2.5 GB), 3 million segments (2 s), and a chart of 5,000 rows (2 s).

### For the owner to decide
Each of these follows the written rules, but could hurt a user. They use example/county.json, and a
mile of two lanes with 100 vehicles a day and no sun, unless they say otherwise.

1. **A shed that's a little short can issue no salt at all.** Add a highway of ten miles, four lanes
   and 20,000 vehicles, and give both an hour of light snow at 27°. They need 4,200 lb. With
   `--stock 1.999`, both get sand and all 3,998 lb stay in the shed. Should a segment that's cut
   back keep its salt for some hours, or should what's left go to quieter roads?
2. **A fresh forecast in mid-storm forgets how cold the pavement is.** Take light snow, with air at
   5° in hours 0 to 3 and 18° in hour 4. Hour 4's pavement is 11.5°, so it gets sand. With a forecast
   that starts at hour 4, it's 18.0° and gets salt 200 lb, though the cutoff is 15°. Should a
   dispatcher be able to give the pavement's temperature at the start?
3. **A 24-hour forecast in clock hours is planned in the wrong order, with no warning.** Number the
   hours 18 to 23 and then 0 to 17, with light snow and air that falls a degree an hour from 34°.
   The sheet starts at 00:00 and puts the first evening last. So 18:00 gets salt 200 lb where it
   should be plowed, and the load is 6,200 lb for 5,600. A shorter storm that's numbered that way is
   refused. Should hours that step from 23 back to 0 get a warning?
4. **The streamside limit doesn't cap a storm.** With a limit of 150 lb, 48 hours of heavy snow at
   20° put 7,200 lb on one lane-mile beside a stream. Is the county's limit really for each hour?
5. **A short shed can leave the dispatcher with no plan.** Take an hour of light snow at 27° and an
   800 lb hopper. With `--stock 1`, the truck loads 200 lb of salt. With `--stock 0.05`, that becomes
   1,000 lb of sand, and the run is refused for every route. The message doesn't say that cutting
   back caused it. Should a visit be split between trips?
6. **A slip in a route's name makes a new route.** Put the example's bridge on "valley", and its
   salt leaves Valley's load for a row of its own. A no-break space or a soft hyphen inside a name
   does the same, and then the two rows look alike. Only `--trucks` catches it. Should names that
   differ so little get a warning?
