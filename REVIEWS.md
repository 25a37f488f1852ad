# Reviews

## 2027-01-07, after the dials' steps (7ff82ff)
**No bug was found.**

### What was tried
- About 6,300 generated storms, against a separate model of the rules in README.md and NOTES.md.
  They varied the steps, limits, ties, stock, trucks, row order, quoting, line endings and pipes.
  Every plan matched, apart from padding, which wasn't compared. Every missing or repeated row, step
  that took a rate past 10,000, and visit that was too big was refused.
- Odd numbers, names and headers, bad steps, and a file that's empty or given in another's place.
- Links, slow pipes and a full disk. A 1.2 GB forecast that was replaced, overwritten, cut or
  removed during the run gave the old file's total, the new one's or a refusal.
- 300,000 segments for 96 hours with steps and trucks (0.3 s), 300,000 routes, 32,768 weathers, and
  65,536 hours at the largest rate, length and width.

### For the owner to decide
Each of these follows the written rules, but could hurt a user.

1. **A trip's load can be well under what its pass spreads.** Take 200 segments of 100 ft and two
   lanes, brine at 40 gal for four hours, and a 400 gal tank. Each pass spreads 303 gal, but the
   trips load 400, 400, 200 and 400. The third only works if the truck kept what earlier trips left
   over, and the sheet doesn't say so. Yet if it keeps the first trip's 97 gal, the second's 400
   doesn't fit. Should a trip cover its own passes, or allow for what's still on the truck?
2. **Rounding for each segment can cut roads back when the shed could cover them.** For one hour on
   those roads, with 2.29 lb of salt in a gallon, the rates spread 694 lb. With `--stock 0.4`
   (800 lb), the plan says that it needs 1,000 lb, and 40 segments get sand. Should amounts be
   rounded once for each route instead?
3. **Beside a stream, a step can lower a rate that was within the limit.** This is the open question
   in NOTES.md. With a limit of 120 lb, `spreader_step` 25 turns salt 110 into 100, and `brine_step`
   60 turns brine 40 (92 lb of salt) into sand. Both are marked "(streamside limit)".
4. **A file that's cut short can still give a plan, with no warning.** The example's forecast,
   listed by hour and cut after three hours, issues 763 lb where the storm needs 3,022. You've
   accepted that. But a cut inside the last cell passes too: if the chart has both "snow" and "snow
   heavy", the second can be read as the first. Should a last line with no ending get a warning?
