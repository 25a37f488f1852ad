# Notes

## Open questions
- **Is the streamside limit on one pass, or on the whole storm?** It's taken as the most salt per
  lane-mile in any one hour, with one figure for the county. A long storm isn't capped, so with the
  example's limit of 150 lb, two days of snow put 7,200 lb on a lane-mile beside a stream.
- **Does brine count as salt?** It's taken to. The cutoff and the streamside limit apply to it, and
  the salt that's dissolved in it comes out of the shed. Sand is taken to be clean, and unlimited.
- **Which roads are minor, and how are they cut back?** The quietest segments switch from salt and
  brine to sand, for the whole storm, until the rest fit the stock. Rates aren't thinned, since a
  rate below the chart's may melt nothing. A bridge only wins a tie in traffic.
- **Should the salt that's left after cutting back be used?** It stays in the shed, even if a
  segment could use it. With 0.8 tons, the example issues only 137 of its 1,600 lb, and three of its
  four segments get sand. It could go to quieter segments that fit, though that breaks rule 5, or to
  some of the hours of the last segment that was cut back.
- **Should a forecast say how long it is?** The storm is whatever hours the file has. So if one
  that's listed hour by hour is cut off just after an hour, it gives a plan for a shorter storm, and
  smaller loads, with no warning. `--loads-only` doesn't show the hours.
- **Are "Valley" and "valley" one route?** They're taken as two, each with a truck, and there's no
  warning. So are two spellings of an accented letter. Routes that are so alike could be refused.
- **How is pavement temperature estimated?** The spec gives no model. README.md has the one that's
  used. Its figures are rules of thumb, and haven't been fitted to any county's road sensors.
- **Is there one truck for each route?** It's taken that there is. Its load is for the whole storm,
  and isn't split into trips.

## Rules that must always hold
1. No salt or brine goes on pavement that's colder than the county's cutoff.
2. No segment beside a stream gets more salt in an hour than the streamside limit, even as brine.
3. The routes' loads add up exactly to the total issued, and each covers what its sheet spreads.
4. We never issue more salt than the shed holds.
5. Nobody is cut back while the shed can cover everyone, and a busier road is never cut back while
   a quieter one gets salt.
6. Every segment gets, in every hour, the treatment that the plain version chooses.

## Other rules
- Pavement exactly at the cutoff may be salted.
- A rate above the streamside limit is lowered to it. If that leaves nothing, sand is used.
- With equal traffic, roads are cut back before bridges, and later rows before earlier ones.
- Amounts are rounded up once for each segment, and so is the salt in its brine.
- Routes are printed in the order that they first appear in the segments file.
- Any mistake in a file stops the run, and no plan is printed. That includes a missing or repeated
  forecast hour, a forecast for an unknown segment, and a chart row that could never apply.
- Spaces and tabs around a cell, blank rows and extra columns are ignored. Extra columns may share a
  name, but one that's read can't be there twice.
- A row that isn't blank needs as many cells as the header, since one may have been split or lost.
- Names are case-sensitive. Any kind of space around one is ignored, such as a no-break or a
  zero-width space. That goes for the chart's weathers too.
- Hours run straight on, with no change for daylight saving.
