# Reviews

## 2027-01-09, at ae5314b, after `CANCEL` was added
**No bug found.**

### What I tried, on the built server
- 533 random days (330,000 requests, 1 to 200 seats, 1,387 kills and restarts) against a separate
  model of README.md and NOTES.md. They agreed on flags, late `TAKE`s, reservations, cancellations,
  appetites, which requests get a gap, and the report. The model didn't judge which unordered dishes
  are advised.
- Odd lines: tabs, CRLF, full-width text, huge numbers, the length limit, a `CANCEL` cut off before its
  newline, HTTP, and the server's own advice sent back to it.
- Sixteen terminals cancelling at once, one that never reads, 400 idle ones, and 30 kills while busy.
- Saved data: both older builds' days, a second server on the folder, a link to it, replacing it in
  use, a write that fails, and each file that holds data removed, cut or corrupted. No confirmed report
  was lost, except when the journal was cut in half after a kill. The server then started from what was
  left, and said so only in its log.
- 200 tables with 20 million plates on order. An `ORDER` took about 3 ms, `TIME 86400` under 0.1 s, and
  the server used 12 MB.

### For the owner to decide
These follow README.md or NOTES.md, so they aren't bugs, but each could hurt. The worst is first.

1. **An order that nobody takes is made again and again.** `OPEN 1 1 1 1 2 2 4 4 4 4 6 6 2 2`,
   `SEAT 1 1`, `ORDER 1 eel`, `LAST`, and then follow `NEXT` every 4 seconds. Half an hour makes 15 eels
   for that one order. `CANCEL` stops it only if someone notices, and no reply says that earlier plates
   went by. Should `NEXT` warn, or stop?
2. **The advice can fill the belt, and leave no gap for an order.** `OPEN 4 4`, `SEAT 1 4`, `SEAT 2 4`,
   and follow `NEXT` for 200 seconds with nothing taken. All 26 positions are full. After
   `ORDER 2 inari 2`, with one inari on the belt, no other is advised for 25 minutes unless a plate is
   taken or discarded. `NEXT` says `WAITING`, but not what to discard. Should it keep a gap, or name one?
3. **A mistyped `TIME` can't be undone.** `OPEN 2`, `MAKE tuna 9`, `TIME 60`, and `TIME 6400` for 64. The
   fresh tuna is flagged, the clock is at 1756, and `TIME 68` gets `ERR past`. The only way back is a new
   day, which erases this one. Should a large jump be refused, or need confirming?
4. **A repeated `CANCEL` ends a request that's still wanted.** `OPEN 2`, `SEAT 1 2`, `ORDER 1 eel 2`,
   `LAST`, and `CANCEL 1 eel` twice, as after a lost reply. Both requests end, `ORDER` is refused, and the
   report has `MISSED requests 0`. Should a cancellation be undoable after last orders?
5. **`CANCEL` can release the plate that's on its way, and keep one that has gone past.** `OPEN 2 2 20`,
   `SEAT 1 2`, `SEAT 2 2`, `ORDER 2 eel 2`, `MAKE eel 9 FOR 2`, `TIME 36`, `MAKE eel 9 FOR 2`, `LAST`,
   `CANCEL 2 eel`. Plate 1, just past table 2, stays reserved, and plate 2 becomes ordinary. Table 1 takes
   it with no warning (`TIME 44`, `TAKE 1 2`), and `NEXT` shows nothing owed until time 96. Should plates
   that have gone past be released first?
6. **A flagged plate can reach a diner.** `OPEN 2`, `SEAT 1 2`, `MAKE tuna 9`, and `TIME 1900` twice, with
   no `DISCARD` between. Both replies have the flag, but the expired tuna has gone round, and `TAKE 1 1`
   only warns. Should a flag have to be acknowledged?
7. **A `TAKE` that's reported after `LEAVE` is refused.** `OPEN 2`, `SEAT 1 2`, `ORDER 1 eel`,
   `MAKE eel 9 FOR 1`, `TIME 8`, `LEAVE 1`, and `TAKE 1 1` gets `ERR empty_seat`. The report counts the
   eaten eel as waste, and its order as missed. Should the minute's grace outlast the party?
8. **A diner who gives up isn't in `MISSED` or `SLOWEST`.** `OPEN 2`, `SEAT 1 2`, `ORDER 1 eel`,
   `TIME 3000`, `CANCEL 1 eel`. As the ticket asks, the report shows that 50-minute wait just as it would
   a keying slip. Should it tell them apart?

There's also no sign-in, as README.md says, so anyone who can reach the port can close the day and
erase its report.
