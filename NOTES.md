# Notes

## Open questions about the spec
None.

## Rules that must always hold
1. Every plate made is on the belt, taken or discarded. None is lost or counted twice.
2. No position holds two plates. A plate is only advised for a gap, and only goes in one that's in the
   kitchen or left it within the last minute.
3. A plate is flagged before it expires, so an expired one never leaves the kitchen unflagged. The chef
   hears of a flag while the plate is in the kitchen, if the terminal keeps time as README.md says.
4. No table is credited with a plate that hasn't been in front of it within the last minute.
5. A request stays open, and keeps its time, until its table takes that dish, cancels it or leaves. So
   every plate ordered in a day is open, filled, missed or cancelled, and just one of those. `CANCEL`
   ends just the number that it names, for that table and dish alone.
6. In every reply to `NEXT`, each open request has a plate coming, is advised or is listed as waiting,
   and just one of those. If it has no plate coming, its dish is advised, unless the kitchen has no gap
   or other requests fill them all.
7. `NEXT` never leaves a request waiting while giving a gap to a later one, unless three requests for its
   dish that are at least as old have gaps.
8. After last orders, only dishes that have open requests are advised.
9. A table never has more plates of a dish reserved than it has open requests for it. A plate that has
   yet to pass is never released as surplus while one of that dish that has gone past stays reserved.
10. `JOIN` changes no request, wait, reservation or count of plates eaten.
11. A command that's refused changes nothing, and one that's confirmed survives a crash.

## Other rules
**The clock and the plates**
- The menu, each dish's life and cost, and the belt's speed are fixed in the program.
- An earlier time is refused, so a `TIME` that's too late can't be undone.
- There's no warning before a flag, which can cost a plate up to a lap of its life. A flagged plate keeps
  its place until it's reported as discarded or taken, so the next `TIME` can carry it out of the kitchen.
- A plate that's taken after it has expired gets a `WARN` line.
- Any plate can be discarded, wherever it is, and all are waste. `CLOSE` discards those that are left.
- `MAKE` takes any dish, even after last orders, as it reports a fact. With `FOR`, an unknown table is
  refused before any position is looked at, and a free table has no plate reserved.
- A gap that has left the kitchen need only be empty when `MAKE` is reported. Variety and appetites count
  its plate only as the belt moves after that. On a short belt, a gap that's back in the kitchen is like
  any other there, so its plate counts as made now.

**Parties**
- A table has one party at a time, which sits from its first seat on.
- A late `TAKE` needs someone in the seat now, whenever they sat down. It counts at the time of the
  report, for `WARN` and the wait too, and variety that has been counted stays counted. Until it's
  reported, the plate is treated as still on the belt.
- A diner is expected to eat eight plates, and then one more while they keep taking them. A party's
  appetite fades to nothing as it passes up 150 plates, but is never less than its open requests. Only
  `TAKE`, `ORDER` and `JOIN` reset that count.

**The advice**
- The plates that are coming for a table count for its oldest requests.
- A plate isn't on offer to a table if it's flagged or reserved for another, or is being advised for
  another's request. It's then neither supply for that table nor a plate that it has passed up.
- For appetites, an ordinary plate that has passed a table is still supply for it, if it will be back
  unflagged within ten minutes.
- No gap is kept for later requests, so in a small room the advice can fill the whole belt.
- Before the first party, the advice stocks a quarter of the belt.
- In service, a plate that nobody ordered is advised only if it has at least a 12% chance of being eaten
  on its first lap. So nothing is made for an empty room, and a lone diner near the end of a meal may
  have to order.

**The report and saved days**
- The report can be read until the next `OPEN`, which erases it.
- `SLOWEST` leaves out open and missed requests, however long they waited.
- A saved day may lack something that an earlier build didn't keep. Then its open requests count as
  ordered at time 0, and its waits, cancellations and lapses are counted from when it's read.

**Connections**
- A line that's blank, or has only a comment, gets no reply. A comment may be in any encoding.
- The server closes a connection after an unknown command, a line of over 1,024 bytes, 30 silent minutes
  or `ERR down`. It also does if a line is left unfinished for 60 seconds, and that line isn't run.
- After `ERR down`, as after a lost reply, the command may have been saved. Commands have no id, so a
  repeated `ORDER`, `CANCEL` or `JOIN` counts twice.
- A query waits for any command that's being saved, but not for one that's still on the network, or
  queued behind another on a lost connection. While the disk is failing, it shows the day as it was
  last saved.
