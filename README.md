# Sushi Belt Chef's Console

This is a TCP console that tells a sushi chef what to put on a conveyor belt next. The chef's terminal
reports seatings, plates and time. The server tracks the belt, estimates each table's appetite, and
recommends small batches, allowing for the plates already circling and the tables that get first pick.
At closing it reports the waste, the tables that waited longest, and the seats that saw the least
variety.

## The restaurant
The belt is a loop of numbered positions, and it moves on by one every 4 seconds. Positions 0 to 9 are
in the kitchen, and after those each seat faces two. A position with no plate is a **gap**. Tables and
seats are numbered from 1 in the belt's direction, so table 1 has first pick.

Each dish stays fresh for a fixed time. A plate is **flagged** as it enters the kitchen if it wouldn't
last another lap, which tells the chef to throw it away.

The diners at one table are a **party**. Each plate that they order is a **request**, which stays open
until they take that dish, cancel it or leave. The chef can make a plate that's **reserved** for their
table. Any other plate is **ordinary**.

## Running a day
Build the server and start it:

    stet build
    tmp/main --listen 127.0.0.1:7311 --data data

Then connect with any line client, such as `nc 127.0.0.1 7311`. There's no sign-in, so listen only where
the restaurant's own terminals can reach. They all share one day, which is saved in the data folder.

A day goes from its opening, through service and last orders, to closing. In this one, the lines after
`>` are the terminal's. `MAKE salmon 9` puts a salmon at position 9, and `TAKE 1 1` says that the diner
in seat 1 took plate 1.

    > OPEN 2 2
    OK tables 2 seats 4 positions 18 lap 72
    > NEXT
    MAKE salmon 9 # opening display
    MAKE tuna 8 # opening display
    MAKE yellowtail 7 # opening display
    MAKE shrimp 6 # opening display
    OK opening plates 4
    > MAKE salmon 9
    OK plates 1
    > MAKE tuna 8
    OK plates 2
    > SEAT 1 2
    OK seats 1 to 2
    > SEAT 2 1
    OK seats 3 to 3
    > TIME 8
    OK time 8
    > TAKE 1 1
    OK taken salmon
    > ORDER 2 eel
    OK requested 1
    > NEXT
    MAKE eel 9 FOR 2 # waited 0
    MAKE eel 8 # for table 1
    MAKE yellowtail 7 # for table 1
    MAKE shrimp 6 # for table 1
    MAKE salmon 5 4 # for table 1
    MAKE squid 3 # for table 1
    MAKE battera 2 # for table 1
    MAKE tamago 1 # for table 1
    MAKE inari 0 # for table 1
    OK service plates 10
    > LAST
    OK requests 1
    > NEXT
    MAKE eel 9 FOR 2 # waited 0
    OK last_orders plates 1
    > MAKE eel 9 FOR 2
    OK plates 3
    > TIME 28
    OK time 28
    > TAKE 3 3
    OK taken eel
    > TIME 1800
    FLAG 2 tuna at 0 expires 1800
    OK time 1768 short of 1800
    > DISCARD 2
    OK discarded tuna
    > CLOSE
    DISH salmon made 1 taken 1 discarded 0
    DISH tuna made 1 taken 0 discarded 1
    DISH eel made 1 taken 1 discarded 0
    TOTAL made 3 taken 2 discarded 1 on_belt 0
    WASTE percent 33.3 yen 80 left_at_closing 0
    MISSED requests 0
    SLOWEST table 2 filled 1 mean 20 longest 20
    LEAST_VARIETY seat 2 table 1 dishes 1.0
    LEAST_VARIETY seat 3 table 2 dishes 1.2
    LEAST_VARIETY seat 1 table 1 dishes 1.2
    OK closed

Table 2 ordered one eel. In service a second was advised, since the first is reserved, and so won't be
on offer to table 1.

## The commands
A command is one line, in upper or lower case, and anything after `#` is ignored. A full-width space
(U+3000) counts as a space, but full-width letters and digits are refused. A reply's last line begins
with `OK`, or is `ERR word: explanation`.

| Command | Meaning |
|-|-|
| `OPEN 2 4 4` | Start a day, with this many seats at each table and 200 at most in all. |
| `TIME seconds` | It's this long since opening, which can be 86,400 seconds at most. |
| `SEAT table diners` | A party sits down. The first one starts the service. |
| `JOIN table diners` | More diners join a party. |
| `LEAVE table` | A party goes. |
| `ORDER table dish [plates]` | A table asks for one more plate of a dish, or up to 1,000. |
| `CANCEL table dish [plates]` | A table takes back some of its requests. |
| `NEXT` | Ask what to make. |
| `MAKE dish position ... [FOR table]` | The chef filled these gaps. |
| `TAKE seat plate` | A diner took a plate. |
| `DISCARD plate` | A plate was thrown away. |
| `LAST` | Call last orders. |
| `CLOSE` | Close after last orders, and get the report. |
| `BELT`, `TABLES`, `REPORT` | See the plates, the appetites and requests, or the day so far. |
| `MENU`, `HELP` | See the dishes, or this list. |

### Keeping time
The server's clock moves only by `TIME`. A plate is in the kitchen for 40 seconds, and the real belt
doesn't stop when that clock does, so send `TIME` every few seconds, and from the chef's terminal alone.

The clock stops when a plate is flagged. If the reply says `short of`, deal with that plate, and send
the same line again. The replies to `TIME` and `NEXT` have a `FLAG` line for every flagged plate.

Wait for each reply before you send the next command. If a reply is lost, the command may still have
counted, so ask `NEXT` and `TABLES` before you repeat anything.

### Parties and their requests
`JOIN` puts the newcomers in the party's next seats, and its reply has the whole party's seats. It's
refused as `SEAT` is, except that a free table gets `ERR empty_table`, and `ERR too_many_diners` goes by
the whole party. After last orders, `SEAT`, `JOIN` and `ORDER` are refused.

`TAKE` is for a plate that's in front of the diner's table, or moved on from it less than 60 seconds ago
by the server's clock, so report the time first. Any plate of a dish fills the table's oldest request
for that dish.

`CANCEL` ends a table's newest requests for a dish, even after last orders, and takes no plate off the
belt. If the table has too few, the reply is `ERR not_requested`, and none is cancelled. Requests that
are still open when a party leaves, or at closing, are missed.

### Making plates
In `MAKE`, name the position that each plate has now, even if `NEXT` advised another before the belt
moved. The reply has the plates' numbers.

A gap has to be in the kitchen, or to have left it since `OPEN` and less than 60 seconds ago by the
server's clock, which means positions 10 to 24 at most. Any other gets `ERR not_in_kitchen`. A plate
that's reported past the kitchen counts as made when its gap reached position 10, for its expiry, a late
`TAKE` and the end of its reservation.

`FOR` reserves the plates in the order named, until the table has one for each open request of the dish.
Any others are ordinary, and get `WARN plate N is not reserved`. `BELT` ends a reserved plate's line with
`for table T`. Another table can still take that plate, which gets `WARN plate N was for table T` and
leaves T's request open.

A plate has **gone past** once it has moved on from the table that it's reserved for, even if it comes
round again. A reserved plate becomes ordinary for good, and stays on the belt, in two ways:
- Its reservation **lapses** 60 seconds after it has gone past, or sooner if it's flagged.
- It's **released** when its party leaves, or when the table takes another plate or cancels, and so has
  more reserved than requested. Plates that have gone past are released first, and within each group
  the highest-numbered is.

### The advice
`NEXT` changes nothing. Its reply has these lines, in this order.

1. `FLAG` lines name the plates to throw away.
2. `MAKE` lines say what to make for the gaps in the kitchen, and each can be sent back as it is. A
   dish's lines come together. There's one for each table, such as `MAKE eel 9 8 FOR 2 # waited 40` with
   the seconds that its oldest request has waited, and then one for plates that nobody ordered.
3. A line such as `WAITING table 2 eel 4` counts requests that need a gap and didn't get one. To make a
   gap, discard a plate in the kitchen.
4. A line such as `WARN table 1 let 2 eel go by` counts a party's reservations of a dish that have
   lapsed, so that someone can ask the table. The count returns to zero when the party takes that dish,
   or has no open request for it. It doesn't change the advice.
5. The `OK` line counts only the plates to make, so `plates 0` doesn't mean that everyone is served.

The `WAITING` and `WARN` lines are each sorted by table, and then in the menu's order.

A request needs no gap if a plate is **coming** for it. A reserved plate is coming for its own table,
even once it has gone past. An ordinary, unflagged plate is coming only for the first party that it's in
front of, or has yet to pass on this lap, whether or not they ordered it.

The other requests get gaps first, by longest wait, then lowest table number, then the menu's order. A
dish gets three plates at most. The gaps that are left go to an opening display before anyone comes, to
the diners' likely appetites in service, and to nothing after last orders.

A circling plate counts against a table's appetite however far it has yet to go on this lap, so in a
long, quiet room a far table can face an empty belt most of the time.

### The report
If any request was cancelled that day, `CANCELLED requests N` comes just after `MISSED`, and counts the
plates at all tables. Those are neither missed nor in `SLOWEST`.

`SLOWEST` lists up to five tables, by their longest wait and then farthest first. It has the number of
requests filled there all day, and the mean (rounded down) and longest seconds from `ORDER` to `TAKE`.

`LEAST_VARIETY` lists up to five seats that were used, farthest first in a tie. A seat's variety is the
number of different dishes that passed it in the last five minutes, averaged over the time that someone
sat there. Plates that were flagged, or reserved for another table, don't count. Those five minutes can
begin before the diner sat down, so a seat can be credited with dishes that its diner never saw.

### Saved days
The day survives a restart, and a later build opens what an earlier one saved. An earlier build may
refuse a later one's day, so keep a copy of the folder if you might go back.

NOTES.md has the rules that must always hold, and the smaller ones that this page leaves out.

## What's proved
These rules are about the server's picture of a day that hasn't closed, by its own clock. A command
that's called accepted here can still get `ERR down` if the disk fails.

**Plates and flags**
- Every plate made is on the belt, taken or discarded, and none is in two places. Only `MAKE`, `TAKE`,
  `DISCARD` and `CLOSE` change those counts, each by its own plates, and `TAKE` and `DISCARD` remove just
  the plate that they name.
- A new plate only goes in a gap that "Making plates" allows, and counts as made when that says.
- No plate is past its life without a flag. One is flagged only if it wouldn't last another lap, and the
  clock stops with it at the kitchen's entrance. It can still circle after that.
- Only `TIME` moves the clock or the belt, or flags a plate. It's accepted unless it's for an earlier
  time, and stops short only for a flag. Repeating it then always moves the clock on.

**Parties and requests**
- `TAKE` is accepted just when someone is in the seat, and that plate is in front of their table or has
  been within the last minute. `CANCEL` is accepted just when the table has that many open requests.
- Only `ORDER` opens a request, which keeps that time. `TAKE` fills its table's oldest for the dish,
  `CANCEL` ends just the newest that it asks for, and `LEAVE` and `CLOSE` count the rest as missed. Every
  plate ordered is counted in just one of those ways, or is still open.
- Before last orders, `JOIN` is accepted just when the party has that many seats to spare. It changes no
  request, wait, reservation or count of plates eaten.
- `LAST` is accepted once, at any time. Then `SEAT`, `JOIN` and `ORDER` are refused, and the only way on
  is `CLOSE`. `OPEN` can't replace a day that hasn't closed.

**Reservations**
- A table never has more plates of a dish reserved than it has open requests for it. `MAKE ... FOR`
  reserves its plates up to that number, and `LEAVE`, `TAKE` and `CANCEL` release just those that "Making
  plates" says. Apart from time passing, nothing else reserves or releases a plate.
- The count in a `WARN` line grows by just the reservations that the party loses as time passes. Only
  taking the dish, cancelling the last request for it or leaving clears it.

**Advice**

Each rule is about a single `NEXT`. None promises that a request is filled, or limits the plates that
are made for it over time.
- Each advised plate has a gap of its own in the kitchen, and a dish gets three at most. After last
  orders, it gets no more than its open requests.
- Each open request has a plate coming, is advised or is left waiting, and just one of those. A plate is
  coming for one request at most, and only as "The advice" says.
- Unless requests fill every gap, a dish gets three plates, or else enough to cover what any one table
  lacks and to put a plate on the belt for every request.
- A waiting request never loses a gap to a later one for the same dish. It loses one to a later request
  for another dish only if three requests for its own dish have gaps.

**Replies**
- `NEXT` is never refused. It has every `FLAG`, `WAITING` and `WARN` line that's due, and the reply to
  `TIME` has every `FLAG` line.
- Each reply that ends in `OK` is sent whole, though it may still be lost on the way.

## What's only tested
The server is compared with a plain model (src/model.tests) over many days, with wide and part-filled
tables and laps of up to 27 minutes. That and the other tests cover these things:
- Lines are read correctly, the tables are laid out at `OPEN`, and the server keeps track of who sits
  where. The other commands are accepted when they should be.
- `MAKE` takes any gaps that are allowed, fills those that it names, and reserves the first of them.
  Time ends a reservation when it should, and does nothing else to it.
- The advice covers what several tables lack together, breaks ties as described, and has an opening
  display of the right size. Its `MAKE` lines say what was worked out, and its lines are in order with
  none extra.
- The rest of each reply is right, including the appetites and all of the report.

The model has no forecast, so the advice for appetites is tried on simulated evenings with 40 seats. When
trade is slow, it wastes under two thirds as much as keeping the belt full, with a mean wait of under 45
seconds, and it keeps up when trade is busy. Over 30 busy evenings, the waste is under 2% of what's
eaten, and the worst seat's variety averages over 7. On each of them, those are under 4% and over 5. On
five busy evenings with 120 seats, where diners leave other tables' reserved plates alone, every request
is filled within 20 minutes.

Saving the day, and getting a reply back from the store, are only tested too:
- A refused command changes nothing, and a confirmed one survives a crash. Every kind is tried with a
  crash, a power loss or a failing disk at each write.
- After `ERR down` or a lost reply, a query shows whether the command counted, even on a slow disk.
- Commands from several terminals at once act as if they came one at a time.
- Days that four earlier builds saved still open.

It's only tested that no command panics. Indexes and sums that the compiler couldn't prove are checked
at run time. So is a saved day when it's read back, against the rules on plates, tables and reservations.
