# Reviews

## 2027-01-09, at ae5314b, after `CANCEL` was added
**No bug found.**

### What I tried, on the built server
- 533 random days (330,000 requests, 1 to 200 seats, 1,387 kills and restarts) against a separate
  model of README.md and NOTES.md. They agreed on flags, late `TAKE`s, reservations, cancellations,
  appetites, which requests get a gap, and the report. The model didn't judge which unordered dishes
  are advised.
- Odd lines: tabs, CRLF, full-width text, huge numbers, the length limit, a `CANCEL` cut off before its
  newline, HTTP, and the server's own advice sent back to it.
- Sixteen terminals cancelling at once, one that never reads, 400 idle ones, and 30 kills while busy.
- Saved data: both older builds' days, a second server on the folder, a link to it, replacing it in
  use, a write that fails, and each file that holds data removed, cut or corrupted. No confirmed report
  was lost, except when the journal was cut in half after a kill. The server then started from what was
  left, and said so only in its log.
- 200 tables with 20 million plates on order. An `ORDER` took about 3 ms, `TIME 86400` under 0.1 s, and
  the server used 12 MB.

### For the owner to decide
These follow README.md or NOTES.md, so they aren't bugs, but each could hurt. The worst is first.

1. **An order that nobody takes is made again and again.** `OPEN 1 1 1 1 2 2 4 4 4 4 6 6 2 2`,
   `SEAT 1 1`, `ORDER 1 eel`, `LAST`, and then follow `NEXT` every 4 seconds. Half an hour makes 15 eels
   for that one order. `CANCEL` stops it only if someone notices, and no reply says that earlier plates
   went by. Should `NEXT` warn, or stop?
2. **The advice can fill the belt, and leave no gap for an order.** `OPEN 4 4`, `SEAT 1 4`, `SEAT 2 4`,
   and follow `NEXT` for 200 seconds with nothing taken. All 26 positions are full. After
   `ORDER 2 inari 2`, with one inari on the belt, no other is advised for 25 minutes unless a plate is
   taken or discarded. `NEXT` says `WAITING`, but not what to discard. Should it keep a gap, or name one?
3. **A mistyped `TIME` can't be undone.** `OPEN 2`, `MAKE tuna 9`, `TIME 60`, and `TIME 6400` for 64. The
   fresh tuna is flagged, the clock is at 1756, and `TIME 68` gets `ERR past`. The only way back is a new
   day, which erases this one. Should a large jump be refused, or need confirming?
4. **A repeated `CANCEL` ends a request that's still wanted.** `OPEN 2`, `SEAT 1 2`, `ORDER 1 eel 2`,
   `LAST`, and `CANCEL 1 eel` twice, as after a lost reply. Both requests end, `ORDER` is refused, and the
   report has `MISSED requests 0`. Should a cancellation be undoable after last orders?
5. **`CANCEL` can release the plate that's on its way, and keep one that has gone past.** `OPEN 2 2 20`,
   `SEAT 1 2`, `SEAT 2 2`, `ORDER 2 eel 2`, `MAKE eel 9 FOR 2`, `TIME 36`, `MAKE eel 9 FOR 2`, `LAST`,
   `CANCEL 2 eel`. Plate 1, just past table 2, stays reserved, and plate 2 becomes ordinary. Table 1 takes
   it with no warning (`TIME 44`, `TAKE 1 2`), and `NEXT` shows nothing owed until time 96. Should plates
   that have gone past be released first?
6. **A flagged plate can reach a diner.** `OPEN 2`, `SEAT 1 2`, `MAKE tuna 9`, and `TIME 1900` twice, with
   no `DISCARD` between. Both replies have the flag, but the expired tuna has gone round, and `TAKE 1 1`
   only warns. Should a flag have to be acknowledged?
7. **A `TAKE` that's reported after `LEAVE` is refused.** `OPEN 2`, `SEAT 1 2`, `ORDER 1 eel`,
   `MAKE eel 9 FOR 1`, `TIME 8`, `LEAVE 1`, and `TAKE 1 1` gets `ERR empty_seat`. The report counts the
   eaten eel as waste, and its order as missed. Should the minute's grace outlast the party?
8. **A diner who gives up isn't in `MISSED` or `SLOWEST`.** `OPEN 2`, `SEAT 1 2`, `ORDER 1 eel`,
   `TIME 3000`, `CANCEL 1 eel`. As the ticket asks, the report shows that 50-minute wait just as it would
   a keying slip. Should it tell them apart?

There's also no sign-in, as README.md says, so anyone who can reach the port can close the day and
erase its report.

## 2027-01-09, at e5dcadf, where the review above didn't look
**No bug found.**

### What I tried, on the built server
- The advice for plates that nobody ordered, over 600 random days (23,000 `NEXT`s). Every line could be
  sent back with no warning. None was for a free table or a party with no appetite, and the opening
  display had the right size. The advice didn't change with a restart, with flagged plates taken off
  outside the kitchen, or with a party that came and went. I didn't recompute the 12% chance.
- Whole evenings with 8 to 200 seats, from nearly empty to packed, with diners who order and diners who
  never do. Then 24 hours with 200 seats and 21,000 plates. The server stayed at about 8 MB and its folder
  under 5 MB, and after a kill it had the same report.
- Connections: 5,000 lines sent at once and then a half-close, a typo in the middle of such a run, a byte
  at a time, a Shift JIS comment, too many terminals, and 30 minutes of silence.
- SIGTERM, SIGINT, SIGHUP and a handover by `STET_TAKE_OVER`, ten times each with six terminals busy, and
  60 copies of the folder while it was in use. No confirmed report was lost. The build from before
  `CANCEL` refused a newer day, and left it whole.

### For the owner to decide
These go on from the list above. None breaks a rule in README.md or NOTES.md. The worst is first.

9. **In a long, quiet room, a far table faces an empty belt most of the time.** `OPEN 118 2`, `SEAT 2 2`,
   and follow `NEXT` every 4 seconds, discarding what's flagged. A plate counts as supply however far it
   has to go, so the advice stops after 32 seconds. The plates pass the table from time 948 to 1016, and
   the next one comes 15 minutes later. The wait is much the same if they take every third plate. With
   `OPEN 38 2` it's 5 minutes. Should the advice spread plates over the lap?
10. **A plate that has left the kitchen can't be reported where it is.** `OPEN 2`, `SEAT 1 2`,
    `ORDER 1 eel`, and the chef fills gap 9, but `TIME 12` is sent first. `MAKE eel 12 FOR 1` gets
    `ERR not_in_kitchen`. The advice's own `MAKE eel 9 FOR 1` is accepted, three positions behind the real
    plate, and then `TAKE 1 1` gets `ERR out_of_reach`. Gap 9 is advised first, and moves on within 4
    seconds. Should `MAKE` have a grace period, as `TAKE` does?
11. **A mistaken `LAST` or `LEAVE` can't be undone.** After `OPEN 2` and `LAST`, nobody can be seated
    until the day is closed and replaced. After `OPEN 2 2`, `SEAT 1 2`, `SEAT 2 2`, `ORDER 2 eel`, `LAST`
    and `LEAVE 2` for `LEAVE 1`, the eel is no longer advised, and `SEAT 2 2` is refused. Should they need
    confirming, or be undoable?
12. **A latecomer can't join a party.** `OPEN 4`, `SEAT 1 2`, `ORDER 1 eel 2`, and `SEAT 1 3` gets
    `ERR table_in_use`. A `TAKE` from seat 3 gets `ERR empty_seat`. `LEAVE 1` and `SEAT 1 3` works, but
    drops both eels, and reports them as missed. Should a party's size be changeable?
13. **A `TAKE` that's over a minute late makes an eaten plate waste.** `OPEN 2 20`, `SEAT 1 2`,
    `ORDER 1 eel`, `MAKE eel 9 FOR 1`, `TIME 80`, and `TAKE 1 1` gets `ERR out_of_reach`. `NEXT` advises a
    second eel. Until the first comes round again, only `DISCARD` clears it, as 90 yen of waste. Should
    staff be able to force a `TAKE`?
14. **A diner with an appetite can be left with nothing, and `NEXT` doesn't say so.** After `OPEN 1`,
    `SEAT 1 1` and taking one each of the menu's first seven dishes, the belt is empty and `TABLES` has
    `appetite 1.0`, but `NEXT` gives `plates 0`. And after `OPEN 4 4`, `SEAT 1 4` and following `NEXT`, a
    party that has eaten nothing has `appetite 0.0` in ten minutes, as the same 26 plates are counted on
    every lap. Those aren't replaced when they expire. Should an occupied room always have a few plates?
15. **Variety includes dishes that passed before the diner sat down.** `OPEN 1 1 20`, `SEAT 2 1`,
    `MAKE salmon 9`, `MAKE tuna 8`, `MAKE eel 7`, `TIME 40`, discard all three, `SEAT 1 1`, `TIME 280`.
    Seat 1's diner never saw a plate, but `REPORT` gives that seat `dishes 3.0`, and seat 2 `dishes 2.9`.
    Should the five minutes begin at seating?
16. **Two surprising ways to lose a connection.** A line that's left unfinished for 60 seconds closes it
    with no reply, which NOTES.md doesn't list. The line isn't run. And a line that holds only a
    full-width space, as a Japanese keyboard types, gets `ERR unknown` and closes it, though it looks
    blank. Should that space count as a space?
