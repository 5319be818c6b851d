# Notes

## Open questions about the spec
None.

## Rules that must always hold
1. Every plate that I made is on the belt, taken or discarded. None is lost or counted twice.
2. No position holds two plates, and I'm never told to put a plate where there's one already.
3. An expired plate never leaves the kitchen unflagged. I hear of a flagged plate while it's in the
   kitchen, provided that my terminal reports the time as README.md says.
4. After last orders, I'm only told to make dishes that were already requested.
5. A report that's refused changes nothing, and one that's confirmed survives a crash.
6. A request stays open until its table takes that dish, cancels it or leaves. If no plate is coming
   for it, I'm told to make that dish, unless the kitchen has no gap or other requests fill them all.
7. No table is ever credited with a plate that hasn't been in front of it within the last minute.
8. In every reply to `NEXT`, each requested plate is accounted for just once: it's coming on the belt,
   it's advised, or it's listed as waiting.
9. A table never has more plates of a dish reserved than it has open requests for that dish.
10. A request never loses its place. It keeps its time until it's filled, missed or cancelled, and
    `NEXT` never leaves it waiting while giving a gap to a later one, unless three requests for its
    dish that are at least as old have gaps.
11. An accepted `CANCEL` ends just the number of requests that it names, for that table and dish alone.
    Every other request stays open, and keeps its time.
12. Every plate ordered in a day is open, filled, missed or cancelled, and just one of those.
13. A new plate only goes in a gap that's in the kitchen or left it within the last minute, and it's
    still flagged before it expires.
14. A plate that has yet to pass its table is never released as surplus while one of that dish that has
    gone past stays reserved for it.
15. `JOIN` changes no request, wait, reservation or count of plates eaten.

## Other rules
- The menu, each dish's life and cost, and the belt's speed are fixed in the program.
- Time passes only by `TIME`. An earlier time is refused, so a `TIME` that's too late can't be undone.
- A plate is flagged as it enters the kitchen if it would expire before it came back, which can cost it
  up to a lap of its life. The clock stops there, and the terminal repeats its `TIME`.
- Flags aren't acknowledged, so the next `TIME` can carry a flagged plate out of the kitchen. After a
  lost reply to `TIME`, ask `NEXT` before repeating it. There's no warning before a plate comes in.
- A flagged plate keeps its place and its flag until it's reported as discarded or taken.
- Diners sit from a table's first seat on. A table has one party at a time.
- A gap that has left the kitchen need only be empty when `MAKE` is reported. Variety and appetites count
  its plate only as the belt moves after that. On a short belt, a gap that's back in the kitchen is like
  any other there, so its plate counts as made now.
- `MAKE ... FOR` reserves its plates in the order named, until the table has one for each open request
  of the dish. Ordinary plates on their way don't lower that number, and a free table gets none. An
  unknown table is refused before any position is looked at.
- A plate becomes ordinary for good when its party leaves, when it's flagged, or 60 seconds after it
  first moved on from its table, even if it has come round again. So do a table's surplus plates of a dish,
  when it takes some other plate or cancels. Ordering again doesn't reserve them again.
- A reserved plate doesn't count toward other tables' variety or supply, or as one that they let go by.
  Nor does the forecast offer them a plate that it's advising for a request. They can still take it,
  with a `WARN` line, and the request that it was made for stays open.
- Each requested plate waits from the clock's time at its `ORDER`. Any plate of the dish that the table
  takes, reserved or not, fills its oldest request.
- An order is for 1 to 1,000 plates, and adds to the table's earlier ones. Requests that are open when
  a party leaves, or at closing, are reported as missed.
- `CANCEL` ends a table's newest requests for the dish, even if plates have been made for them. It takes
  no plate off the belt, and doesn't reset the count of passing plates by which appetite fades.
- The approaching gaps, which the advice fills, are those that are moving through the kitchen.
- A reserved plate is coming for its own table, even once it has gone past. An ordinary, unflagged plate
  is coming only for the first party that it's in front of, or has yet to pass on this lap, whether or
  not they ordered it. Coming plates count for a table's oldest requests.
- The other requests get gaps first: by longest wait, then lowest table number, then the menu's order.
  One that would be its dish's fourth plate is passed over.
- For appetites, a circling ordinary plate is supply for each table that it has yet to pass, or will be
  back at unflagged within ten minutes.
- No gap is kept for requests. Past a batch of three, the other gaps go to plates that nobody ordered,
  and in a small room the advice can fill the whole belt.
- In service, a plate that nobody ordered is advised only if it has at least a 12% chance of being eaten
  on its first lap. So a lone diner near the end of a meal may face an empty belt, and have to order.
- Before the first party, the advice stocks a quarter of the belt. In service with nobody seated, it
  makes nothing.
- A diner is expected to eat eight plates, and then one more while they keep taking them. A party's
  appetite fades to nothing as 150 plates go by untaken, but is never less than its open requests. `TAKE`,
  `ORDER` and `JOIN` reset that count. `JOIN` leaves the one in `NEXT`'s `WARN` lines alone.
- After last orders, `SEAT`, `JOIN` and `ORDER` are refused, so a `CANCEL` then can't be undone. `MAKE`
  takes any dish, as it reports a fact. "Already requested" covers the requests that are still open,
  from parties still seated.
- A late `TAKE` needs someone in the seat now, whenever they sat down. It counts at the time of the
  report, for `WARN` and the wait too, and variety that has been counted stays counted. Until it's
  reported, the plate is treated as still on the belt.
- Taking a flagged plate is recorded, with a `WARN` line if it had expired. Flagged plates don't count
  toward variety or supply.
- Any plate can be discarded, wherever it is, and all are waste. `CLOSE` discards those that are left.
- The report lists five seats at most, farthest first in a tie, and leaves out unused seats. It can be
  read until the next `OPEN`, which erases it.
- `SLOWEST` covers all of a table's parties that day. Open, missed and cancelled requests aren't in it,
  however long they waited.
- In a day that was saved before waits were kept, the open requests count as ordered at time 0, and
  those already filled aren't in `SLOWEST`. One that was saved before `CANCEL` has none cancelled.
  One that was saved before `NEXT` had `WARN` lines counts only the reservations that end from then on.
- A line that's blank, or has only a comment, gets no reply. A comment may be in any encoding.
- The server closes a connection after an unknown command, a line of over 1,024 bytes, a line left
  unfinished for 60 seconds, 30 silent minutes, or `ERR down`.
- After `ERR down` or a lost reply, the report may have been saved. Reports have no id, so `ORDER`,
  `CANCEL` or `JOIN` would count twice if it were repeated. Check `TABLES` first.
- A query waits for any report that's being saved, but not for one that's still on the network, or
  queued behind another on a lost connection. While the disk is failing, it shows the day as it was
  last saved.
