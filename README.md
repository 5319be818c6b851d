# Sushi Belt Chef's Console

A TCP console that tells a sushi chef what to put on the belt next. The chef's terminal reports
seatings, plates and time. The server tracks the loop, estimates each table's appetite, and
recommends small batches for the gaps coming through the kitchen, allowing for the plates already
circling and the tables that get first pick. At closing it reports the waste, the tables that
waited longest, and the seats that saw the least variety.

    stet build
    tmp/main --listen 127.0.0.1:7311 --data data

Connect with any line client, such as `nc 127.0.0.1 7311`. There's no sign-in, so listen only where
the restaurant's own terminals can reach. They all share one restaurant, which is saved in the data
folder. A build from before `NEXT` had `WARN` lines can't open what this one has saved.

## A short day
The lines after `>` are the terminal's.

    > OPEN 2 2
    OK tables 2 seats 4 positions 18 lap 72
    > NEXT
    MAKE salmon 9 # opening display
    MAKE tuna 8 # opening display
    MAKE yellowtail 7 # opening display
    MAKE shrimp 6 # opening display
    OK opening plates 4
    > MAKE salmon 9
    OK plates 1
    > MAKE tuna 8
    OK plates 2
    > SEAT 1 2
    OK seats 1 to 2
    > SEAT 2 1
    OK seats 3 to 3
    > TIME 8
    OK time 8
    > TAKE 1 1
    OK taken salmon
    > ORDER 2 eel
    OK requested 1
    > NEXT
    MAKE eel 9 FOR 2 # waited 0
    MAKE eel 8 # for table 1
    MAKE yellowtail 7 # for table 1
    MAKE shrimp 6 # for table 1
    MAKE salmon 5 4 # for table 1
    MAKE squid 3 # for table 1
    MAKE battera 2 # for table 1
    MAKE tamago 1 # for table 1
    MAKE inari 0 # for table 1
    OK service plates 10
    > LAST
    OK requests 1
    > NEXT
    MAKE eel 9 FOR 2 # waited 0
    OK last_orders plates 1
    > MAKE eel 9 FOR 2
    OK plates 3
    > TIME 28
    OK time 28
    > TAKE 3 3
    OK taken eel
    > TIME 1800
    FLAG 2 tuna at 0 expires 1800
    OK time 1768 short of 1800
    > DISCARD 2
    OK discarded tuna
    > CLOSE
    DISH salmon made 1 taken 1 discarded 0
    DISH tuna made 1 taken 0 discarded 1
    DISH eel made 1 taken 1 discarded 0
    TOTAL made 3 taken 2 discarded 1 on_belt 0
    WASTE percent 33.3 yen 80 left_at_closing 0
    MISSED requests 0
    SLOWEST table 2 filled 1 mean 20 longest 20
    LEAST_VARIETY seat 2 table 1 dishes 1.0
    LEAST_VARIETY seat 3 table 2 dishes 1.2
    LEAST_VARIETY seat 1 table 1 dishes 1.2
    OK closed

Table 2 ordered one eel. In service a second was advised, since the first won't be on offer to table 1.

## The protocol
The belt moves one position every 4 seconds. Positions 0 to 9 are in the kitchen, and then each seat
faces two. Tables and seats are numbered from 1 in the belt's direction, so table 1 has first pick.

A request is one line, in either case, and anything after `#` is ignored, so a `MAKE` line of advice
can be sent back as it is. A full-width space (U+3000) counts as a space, but full-width letters and
digits are refused. A line that's left unfinished for 60 seconds closes the connection, and isn't run.
A reply's last line begins with `OK`, or is `ERR word: explanation`.

| Request | Meaning |
|-|-|
| `OPEN 2 4 4` | Start a day, with these seats at each table (200 in all at most) |
| `TIME seconds` | It's this long since opening (86,400 at most). If the reply says `short of`, a plate has just been flagged: deal with it, and send the same line again |
| `SEAT table diners`, `LEAVE table` | A party sits down or goes. The first party starts the service |
| `JOIN table diners` | That many more diners sit in the party's next seats, and its orders stand. The reply has the whole party's seats. It's refused as `SEAT` is, but a free table gets `ERR empty_table`, and `ERR too_many_diners` goes by the whole party |
| `ORDER table dish [plates]` | A table asks for a dish |
| `CANCEL table dish [plates]` | A table takes back its newest open requests for a dish, even after last orders. If it has too few, the reply is `ERR not_requested`, and none is cancelled |
| `TAKE seat plate` | A diner took a plate that's in front of their table, or moved on from it less than 60 seconds ago by the server's clock. Report the time first |
| `NEXT` | What to make, for which gaps, and what's still owed. It changes nothing |
| `MAKE dish position ... [FOR table]` | The chef filled these gaps, which are in the kitchen or left it less than 60 seconds ago by the server's clock. The reply has the plates' numbers. `FOR` reserves them for that table |
| `DISCARD plate` | A plate was thrown away. `TIME` and `NEXT` list the ones to throw away as `FLAG` |
| `LAST`, `CLOSE` | Call last orders, and then close and get the report |
| `BELT`, `TABLES`, `REPORT`, `MENU`, `HELP` | Look at the plates, the appetites and requests, the day so far, the dishes or this list |

`NEXT` gives its `FLAG` lines, its `MAKE` lines, and then a line such as `WAITING table 2 eel 4` for
ordered plates that aren't coming on the belt and got no gap in this advice. Those are by table, and
then in the menu's order. `plates` in the last line counts only what's to be made, so `plates 0`
doesn't mean that everyone has been served. To make a gap, discard a plate in the kitchen.

Just before its `OK`, `NEXT` has a line such as `WARN table 1 let 2 eel go by`, by table and then in the
menu's order, so that someone can ask the table. It counts the party's reserved plates of that dish
that became ordinary because their 60 seconds ran out, or by a flag. The count returns to zero when the
party takes that dish, or has no open request for it. It doesn't change the advice.

Ordered plates get gaps first, by longest wait, then lowest table number, then the menu's order, with
three plates of a dish at most. A dish's lines come together: one for each table, such as
`MAKE eel 9 8 FOR 2 # waited 40` with the seconds that its oldest request has waited, and then one for
plates that nobody ordered. A request needs no gap if a plate is coming for it. A reserved plate is
coming for its own table, and an ordinary, unflagged one only for the first party that it's in front
of, or has yet to pass on this lap.

In `MAKE`, name the position that the plate has now, even if `NEXT` advised another before the belt moved.
Past the kitchen, that can be 10 to 24, if the belt has it and the gap has come from the kitchen since
`OPEN`. Any other gets `ERR not_in_kitchen`. Such a plate counts as made when its gap reached position 10,
for its expiry, a late `TAKE` and the end of its reservation. `NEXT` advises only gaps in the kitchen.

`FOR` reserves plates in the order named, until the table has one for each open request of the dish.
Any others are ordinary, and get `WARN plate N is not reserved`. `BELT` ends a reserved plate's line
with `for table T`. Another table can still take it, which gets `WARN plate N was for table T` and
leaves T's request open. A plate becomes ordinary for good when its party leaves, when it's flagged, or
60 seconds after it first moved on from its table. If a table takes some other plate or cancels, and so
has more reserved than requested, the extra ones are released, and stay on the belt. Plates that have
already moved on from the table go first, even if they've come round again, and within each group the
highest-numbered goes first.

A plate is in the kitchen for 40 seconds, and the real belt doesn't stop when the server's clock does.
So send `TIME` every few seconds, and from the chef's terminal alone. Wait for each reply before you
send the next request. If a reply is lost, ask `NEXT` and `TABLES` before you repeat anything.

If any request has been cancelled that day, the report has `CANCELLED requests N` just after `MISSED`,
where N counts plates at all tables. Those are neither missed nor in `SLOWEST`.

`SLOWEST` lists up to five tables, by their longest wait and then farthest first. It has the number of
requests filled there all day, and the mean (rounded down) and longest seconds from `ORDER` to `TAKE`.

A seat's variety is the number of different dishes that passed it in five minutes, averaged over the
time that someone sat there. Plates that were flagged, or reserved for another table, don't count.

## What's proved
These rules are about the server's picture of the restaurant, by its own clock. The steps around them
are only tested: reading a line, laying out the tables at `OPEN`, keeping track of who sits where,
saving the day and getting the reply back from the store, and dropping a refused report. A report
that's called accepted here can still get `ERR down` if the disk fails.

**Plates**
- For each dish, the plates made are exactly those on the belt, taken or discarded. No plate is in two
  places, and moving the belt loses none.
- A new plate only ever goes in a gap that's in the kitchen or left it within the last minute, and never
  where there's one already. Past the kitchen, it counts as made when its gap reached position 10.
- `MAKE` counts its plates as made. `TAKE` and `DISCARD` remove just the plate that they name, and count
  it as taken or discarded. `CLOSE` counts what's left as discarded, and no other report in a day
  changes a count.
- While the restaurant is open, `TAKE` is accepted just when someone is in that seat and the plate is
  in front of their table, or that very plate has been within the last minute.

**Flags**
- No plate is past its life without a flag. A flagged plate still circles until someone takes it off.
- A plate is flagged only if it wouldn't last another lap, and the clock stops with that plate at the
  kitchen's entrance.
- In a day, only `TIME` moves the clock or the belt, or flags a plate.
- While the restaurant is open, `TIME` is accepted unless it's for an earlier time. It stops short only
  if a plate has just come in and been flagged, and repeating it then always moves the clock on.
- The replies to `TIME` and `NEXT` list every flagged plate, with its number, dish, position and expiry.
  `NEXT` is never refused while the restaurant is open.
- Each reply that ends in `OK` is sent whole, though it may still be lost on the way to the terminal.

**Requests and last orders**
- `ORDER` adds to its table's requests. `TAKE` fills one request of that table for that dish, if it has
  one, and nobody else's. Otherwise a request ends only by `CANCEL`, when its party leaves, or at
  closing.
- While the restaurant is open, `CANCEL` is accepted just when the table has that many open requests for
  the dish. It ends just that many, the newest, and nobody else's. It takes no plate off the belt.
- A request has the clock's time at its `ORDER`, and keeps it while it's open. `TAKE` fills the oldest.
- Every plate ordered in a day is open, filled, missed or cancelled, and just one of those. Only `CANCEL`
  counts any as cancelled, and only `LEAVE` and `CLOSE` as missed. That's about the day's counts, and
  it's only tested that the report shows them.
- `LAST` is accepted at any time in the opening or service, and begins last orders. Then `SEAT`, `JOIN`
  and `ORDER` are refused, so the open requests never grow, and the only way on is `CLOSE`.
- Before last orders, `JOIN` is accepted just when the table has a party and that many seats to spare.
  It adds that many diners, and changes no request, wait, reservation or count of plates eaten.
- `OPEN` can't replace a day that hasn't closed.

**Reservations**
- A table never has more plates of a dish reserved than it has open requests for that dish.
- `MAKE ... FOR` reserves its new plates until that table has one for each request.
- When a party leaves, its plates are released. If a table takes some other plate or cancels, and so has
  too many reserved, just the extra ones are released: first those that have gone past it, and within
  each group the highest-numbered. So no plate that has yet to pass its table is released while one of
  that dish that has gone past stays reserved for it.
- Apart from time passing, nothing else reserves or releases a plate.
- A party's count of a dish's plates that have gone by grows by just the reservations that it loses as
  time passes. It's cleared when they take that dish, cancel their last request for it or go, and nothing
  else changes it. `NEXT` has a `WARN` line for each count above zero.

It's only tested which of a batch's plates are the reserved ones, and what time does to a reservation,
such as ending it 60 seconds after the plate has gone past its table.

**Advice**

Each rule is about a single `NEXT`. None promises that an order is filled, or limits the plates that are
made for it over time: if a table lets its plate go by, another is advised.

- Each advised plate has a gap of its own in the kitchen, and a dish gets three plates at most.
- Each open request is advised, left waiting, or has a plate coming, and just one of those.
- A plate is coming for one request at most, and never if it's flagged. A reserved plate is coming for
  its own table, even once it has gone past. An ordinary one is coming for the first party that it's in
  front of, or has yet to pass on this lap.
- If a request has no plate coming, its dish is advised, unless the kitchen has no gap or other
  requests fill them all.
- Unless requests fill every gap, a dish gets a full batch of three, or else enough to cover what any one
  table lacks and to put a plate on the belt for every request. That it covers what several tables lack
  together is only tested.
- After last orders, `NEXT` advises no more plates of a dish than there are open requests for it.
- A waiting request never loses a gap to a later request for the same dish. It loses one to a later
  request for another dish only if three requests for its own dish have gaps.
- The reply has a `WAITING` line, with the count, for each table and dish that's left waiting.

It's only tested that the reply's `MAKE` lines say what was worked out, that it has no extra `WAITING`
or `WARN` lines, that its lines are in order, and how a tie in waits is broken.

## What's only tested
- Parsing, which other reports are accepted, that `MAKE` takes any gaps that are allowed and fills those
  that it names, and the rest of each reply. They're compared with a plain model (src/model.tests) over
  several days, with wide and part-filled tables and laps of up to 27 minutes. That covers the
  appetites, the waste, the variety, the warnings, `CANCELLED`, `SLOWEST`, the size of the opening
  display, exactly which requests get a gap and in what order, and which are left waiting.
- That the forecast is useful. The model doesn't have one. On simulated evenings with 40 seats, the
  advice wastes under two thirds as much as keeping the belt full when trade is slow, with a mean wait
  of under 45 seconds, and keeps up when it's busy. Over 30 busy evenings, the waste is under 2% of what's
  eaten, and the worst seat's variety averages over 7. On each of them, those are under 4% and over 5.
  On five busy evenings with 120 seats, where diners leave other tables' stands alone, every order is
  filled within 20 minutes.
- That a refused report changes nothing, and that a confirmed one survives a crash. Every kind of report
  is tried with a crash, a power loss or a failing disk at each write.
- That a day saved before requests had times still opens, with its open requests at time 0, and
  that one saved before `CANCEL` opens with none cancelled. One saved before `NEXT` had `WARN` lines
  opens with no plate counted as gone by.
- That after `ERR down` or a lost reply, a query shows whether that report counted, even on a slow disk.
- That reports from several terminals at once act as if they came one at a time.
- That no request panics. Indexes and sums that the compiler couldn't prove are checked at run time,
  and so is a saved day, against the rules on plates, tables and reservations, when it's read back.
