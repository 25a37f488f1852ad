# Notes

## Open questions
- Should a trip leave room for what's still on the truck? That's always less than a pound or a
  gallon of each material, but the next trip may need it, and a load that exactly fills the truck
  still fits. Take 200 segments of 100 ft and two lanes, brine at 40 gal, and a 303 gal tank. The
  second pass loads 303 gal on top of 0.97, and spreads 303.03. For now only the load counts, since
  the ticket keeps the way that trips are made up.

## Rules that must always hold
1. No salt or brine goes on pavement that's colder than the county's cutoff.
2. No segment beside a stream gets more salt in an hour than the streamside limit, even as brine.
3. The routes' loads add up exactly to the total issued. Each has the salt, brine and sand that its
   sheet spreads, with less than a pound or a gallon over.
4. We never issue more salt than the shed holds.
5. Nobody is cut back while the shed can cover the routes' loads, and a busier road is never cut
   back while a quieter one gets salt.
6. Every segment gets, in every hour, the treatment that the plain version chooses.
7. No trip carries more than its truck's hopper or tank holds.
8. Every visit is in exactly one trip, in order. A route's trips add up exactly to its load, and the
   hours' salt to the total issued.
9. A truck never reloads in the middle of a pass that it could have carried whole.
10. Every rate on a sheet is a whole number of its dial's steps.
11. A trip's load of salt, brine and sand is less than a pound or a gallon from what it spreads, and
    a truck never runs dry.

## Other rules
- The streamside limit is the most salt per lane-mile in any one hour, with one figure for the
  county. A long storm isn't capped.
- Brine counts as salt. The cutoff and the streamside limit apply to it, and the salt that's
  dissolved in it comes out of the shed. Sand is clean, and unlimited.
- Cutting back is all or nothing. The quietest segments switch from salt and brine to sand, for the
  whole storm, one at a time, until the routes' loads fit the stock. What's left stays in the shed,
  even if a segment could use it.
- The storm is whatever hours the forecast has, so one that's cut off just after an hour gives a
  plan for a shorter storm.
- Pavement temperature is estimated by the model in README.md.
- A route has one truck.
- Pavement exactly at the cutoff may be salted.
- A rate that's above the streamside limit once it's on the dial is lowered to the highest step
  within the limit, and gets the remark. If that leaves nothing, sand is used.
- With equal traffic, roads are cut back before bridges, and later rows before earlier ones.
- The SHORT line counts every segment that lost salt or brine, even if its route's load stayed the
  same.
- `bridge` and `stream` may also be true or false, y or n, t or f, on or off, or 1 or 0, in either
  case.
- Routes are printed in the order that they first appear in the segments file.
- Any mistake in a file stops the run, and no plan is printed. That includes a missing or repeated
  forecast hour, a forecast for an unknown segment, and a chart row that could never apply.
- Spaces and tabs around a cell, blank rows and extra columns are ignored. Extra columns may share a
  name, but one that's read can't be there twice.
- A row that isn't blank needs as many cells as the header, since one may have been split or lost.
- Names are case-sensitive, so "Valley" and "valley" are two routes. So are two spellings of an
  accented letter.
- Any kind of space around a name is ignored, such as a no-break or a zero-width space. That goes
  for the chart's weathers too.
- A forecast in clock hours that also has a missing or repeated row is refused for that row.
- Hours run straight on, with no change for daylight saving.

### Dials
- `spreader_step` is for salt and sand, and `brine_step` for brine. Each is a whole number from 1 to
  1,000, and is 1 if it's left out.
- A chart row's rate or `sand_rate` that's between two steps goes up to the next, with no remark.
  Lines, loads, trips, the shed's figures and cutting back all go by the rates on the dial.
- A step that would take one of those rates past 10,000 is bad input, even if the storm never uses
  the rate. The message for any bad step names it.

### Trips
- `--trucks` changes no treatment or total.
- Every route needs exactly one row in the trucks file, even if it gets nothing. A missing, repeated
  or unknown route, or a repeated truck, is bad input, and the message names it.
- A visit is a segment in an hour when it gets salt, brine or sand, after any cutting back. Its
  share of a material is the route's amount through that visit, rounded as a route's load is, less
  the same for the visit before. That goes for the salt in brine too. A visit whose share is 0 still
  counts.
- A pass joins the current trip if all of it fits, and exactly full fits. Otherwise it starts a new
  trip. If it doesn't fit the empty truck either, another trip starts at each visit that would
  overfill it, and later whole passes may join the last of those.
- The salt in brine takes no room in the hopper.
- A visit that can't fit the empty truck is bad input. The one that's named is on the first route
  that has any, in its earliest such hour, and then first in driving order.
- A trip is loaded in the hour of its first visit. An hour in which only sand is loaded still has a
  line under SHED BY HOUR.
- A trip's number has commas too, as in "1,000.".
