# Notes

## Rules that must always hold
1. No salt or brine goes on pavement that's colder than the county's cutoff.
2. No segment beside a stream gets more salt in an hour than the streamside limit, even as brine.
3. What's loaded is what's spread. A route's load has the salt, brine and sand that its sheet
   spreads, with less than a pound or a gallon over. A trip's is less than a pound or a gallon from
   what it spreads, and a truck that keeps what's left over never runs dry. A route's trips add up
   exactly to its load, and both the routes' loads and the hours' salt to the total issued.
4. We never issue more salt than the shed holds.
5. Nobody is cut back while the shed can cover the routes' loads, and a busier road is never cut
   back while a quieter one gets salt.
6. Every segment gets, in every hour, the treatment that the plain version chooses.
7. No trip's load is more than its truck's hopper or tank holds. Only the load counts, and the
   fraction of a pound or a gallon that's left from the trip before doesn't.
8. Every visit is in exactly one trip, in order.
9. A truck never reloads in the middle of a pass that it could have carried whole.
10. Every rate on a sheet is a whole number of its dial's steps.

## Other rules

### The files
- Any mistake in a file stops the run, and no plan is printed. That includes a missing or repeated
  forecast hour, a forecast for an unknown segment, and a chart row that could never apply.
- A forecast in clock hours that also has a missing or repeated row is refused for that row.
- The storm is whatever hours the forecast has, so one that's cut off just after an hour gives a
  plan for a shorter storm.
- Hours run straight on, with no change for daylight saving.
- Spaces and tabs around a cell, blank rows and extra columns are ignored. Extra columns may share a
  name, but one that's read can't be there twice.
- A row that isn't blank needs as many cells as the header, since one may have been split or lost.
- Names are case-sensitive, so "Valley" and "valley" are two routes. So are two spellings of an
  accented letter.
- Any kind of space around a name is ignored, such as a no-break or a zero-width space. That goes
  for the chart's weathers too.
- `bridge` and `stream` may also be true or false, y or n, t or f, on or off, or 1 or 0, in either
  case.
- The message for a bad step names it. So does the one for a missing, repeated or unknown route in
  the trucks file, or a repeated truck.

### The plan
- Sand has no salt in it, and never runs out.
- A rate that goes up to its dial's next step gets no remark.
- Salt that's left after cutting back stays in the shed, even if a segment could use it.
- The SHORT line counts every segment that lost salt or brine, even if its route's load stayed the
  same.
- Routes are printed in the order that they first appear in the segments file.

### Trips
- A trip's load is the sum of its visits' shares. A visit's share of a material is the route's
  amount through that visit, rounded as a route's load is, less the same for the visit before. That
  goes for the salt in brine too. A visit whose share is 0 still counts.
- A load that exactly fills the truck fits. The salt in brine takes no room in the hopper.
- A pass that doesn't fit the empty truck starts a new trip, and so does each of its visits that
  would overfill the truck. Later whole passes may join the last of those trips.
- If several visits are too big for their trucks, the one that's named is on the first route that
  has any, in its earliest such hour, and then first in driving order.
- An hour in which only sand is loaded still has a line under SHED BY HOUR.
- A trip's number has commas, as in "1,000.".
