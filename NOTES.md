# Notes

## Open questions about the spec
- **When is a plate flagged?** The spec only asks for expired plates. Here a plate is flagged as it
  enters the kitchen if it would expire before it came back, so that none expires unflagged in front
  of a diner. That costs each plate up to a lap of its life.
- **What if one report of time would carry a plate right through the kitchen?** The flag would come
  too late. So the clock stops as a newly flagged plate comes in, and the terminal repeats its report.
- **Is a flagged plate discarded?** Not until the chef says so. It keeps its place and its flag.
- **What does "already requested" cover?** Requests that are still open, from parties still seated.
- **Which gaps are "approaching"?** Those moving through the kitchen toward its exit, since they're
  the ones that the chef can fill.

## Rules that must always hold
1. Every plate that I made is on the belt, taken or discarded. None is lost or counted twice.
2. No position holds two plates, and I'm never told to put a plate where there's one already.
3. An expired plate never leaves the kitchen unflagged, and I hear of it while it's still there.
4. After last orders, I'm only told to make dishes that were already requested.
5. A report that's refused changes nothing, and one that's confirmed survives a crash.
