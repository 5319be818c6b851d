// Compares every reply with that of the plain model in model.tests.
import random
import ./model { Item, Model, Report, Request }
import ./staff
import ./terminal { Terminal }

fn check_listings(model: Model, edit chef: Terminal) {
  for plate in model.belt() { expect plate.is_flagged or model.now < plate.expires_at() }
  for plate in model.belt() {
    table = plate.reserved_for else continue
    expect model.reserved(table, plate.item).size <= model.requested(table, plate.item)
  }

  expect chef.send("BELT") == model.belt_reply()
  expect chef.send("TABLES") == model.tables_reply()
  expect chef.send("REPORT") == model.report_reply()
  if model.phase is :closed { return }
  expect chef.send("TIME {model.now}") == "{model.flag_lines()}OK time {model.now}"
}

// A line of advice.
data Batch { item: Item, positions: List<Int>, table: Int?, comment: Text }

fn Batch.of(line: Str) -> Batch {
  (request, comment) = line.cut_text(" # ")
  (plates, table) = request.cut_text(" FOR ")
  words = plates.words().list()
  Batch {
    item: Item.from_name(words[1]) else panic("{line} names no dish"),
    positions: words[2..].map(word => word.to_int() else panic("{line} has a bad position")),
    table: table.map(word => word.to_int() else panic("{line} has a bad table")),
    comment: comment else panic("{line} has no reason"),
  }
}

// One dish's lines are one for each table, and then at most one for plates that nobody ordered.
fn check_dish(batches: [Batch], requests: [Request], now: Int) {
  var tables = List<Int>()
  for request in requests { tables.push_unique(request.table) }
  expect tables.size <= batches.size <= tables.size + 1
  for i, table in tables {
    own = requests.filter(request => request.table == table)
    expect batches[i].table == table and batches[i].positions.size == own.size
    expect batches[i].comment == "waited {now - own[0].at}"
  }

  for batch in batches[tables.size..] {
    expect batch.table is none
    expect batch.comment == "opening display" or batch.comment.starts_with("for table ")
  }
}

// The model says exactly what's made for requests, which are left waiting or warned of, and how
// much is made for the opening display. It has no forecast, so it leaves open what else is made in
// service.
fn check_advice(model: Model, edit chef: Terminal) {
  reply = chef.send("NEXT")
  expect (reply == "ERR not_open") == (model.phase is :closed)
  if model.phase is :closed { return }

  make_lines = reply.lines().filter(line => line.starts_with("MAKE"))
  var obedient = copy chef
  for line in make_lines { expect obedient.send(line).starts_with("OK plates ") }

  batches = make_lines.map(line => Batch.of(line))
  positions = batches.flat_map(batch => batch.positions)
  expect reply
    == model.flag_lines()
      + make_lines.map(line => "{line}\n").join("")
      + model.waiting_lines()
      + model.warning_lines()
      + "OK {model.phase.name} plates {positions.size}"
  expect positions == model.gaps().first_items(positions.size)

  requests = model.requests_to_make()
  var items = List<Item>()
  for request in requests { items.push_unique(request.item) }
  by_dish = batches.chunks_by(batch => batch.item)
  expect by_dish.first_items(items.size).map(same => same[0].item) == items
  var dishes = Set<Item>()
  for same in by_dish {
    expect dishes.add(same[0].item) and 1 <= same.sum(batch => batch.positions.size) <= 3
    check_dish(same, requests.filter(request => request.item == same[0].item), model.now)
  }

  if model.phase is :opening {
    shortfall = model.belt_size() / 4 - model.belt().count(plate => not plate.is_flagged)
    expect positions.size == shortfall.clamp(0, model.gaps().size)
  } else if model.phase is :last_orders or model.parties.is_empty() {
    expect positions.size == requests.size
  }
}

// The server and the model, which are given the same reports.
data Pair { chef: Terminal = Terminal {}, model: Model = Model {} }

fn Pair.after(reports: [Report]) -> Pair {
  var pair = Pair {}
  for report in reports { pair.play(report) }
  pair
}

// Compares only the reply, which is quicker than `compare`.
fn Pair.play(edit self, report: Report) { expect @chef.send(report.line()) == @model.apply(report) }

// Compares the reply, which it returns, and then all that the queries show.
fn Pair.compare(edit self, report: Report) -> Text {
  reply = @chef.send(report.line())
  expect reply == @model.apply(report)
  check_listings(@model, edit @chef)
  check_advice(@model, edit @chef)
  reply
}

// --- Generated steps ---

// These are in a restaurant so small that they often meet. It has three tables of one seat, so a
// lap takes 64 seconds, and its diners know three dishes.
table Choice | item: Item {
  tuna       | :tuna
  eel        | :eel
  inari      | :inari
}

type TableNumber = Int where 1 <= it <= 3
type Position = Int where 0 <= it < 16
type Gap = Int where 0 <= it < 10  // a position in the kitchen
type Portions = Int where 1 <= it <= 5
type Pause = Int where 0 <= it <= 70

type Step =
  | make(Choice, Position)
  | make_for(TableNumber, Choice, Position)
  | discard(Position)
  | pick_up(TableNumber, Position)
  | arrive(TableNumber)
  | leave(TableNumber)
  | order(TableNumber, Choice)
  | cancel(TableNumber, Choice, Portions)
  | pause(Pause)
  | long_pause(Pause)
  | last_orders

type Steps = List<Step> where it.size <= 40

fn Step.report(self, model: Model) -> Report {
  match self {
    :make(choice, position) => :make(choice.item, [position])
    :make_for(table, choice, position) => :make_for(table, choice.item, [position])
    :discard(position) => :discard(model.id_at(position))
    :pick_up(table, position) => :pick_up(model.first_seat(table), model.id_at(position))
    :arrive(table) => :arrive(table, 1)
    :leave(table) => :leave(table)
    :order(table, choice) => :order(table, choice.item, 1)
    :cancel(table, choice, plates) => :cancel(table, choice.item, plates)
    :pause(seconds) => :time(model.now + seconds)
    :long_pause(seconds) => :time(model.now + 1_700 + seconds)
    :last_orders => :last_orders
  }
}

fn compare_steps(steps: [Step]) {
  var pair = Pair.after([:open([1, 1, 1])])
  for step in steps { _ = pair.compare(step.report(pair.model)) }
}

// A table orders a plate, it's made for them, and some time passes.
fn reserving(table: TableNumber, choice: Choice, position: Position, pause: Pause) -> List<Step> {
  [:order(table, choice), :make_for(table, choice, position), :pause(pause)]
}

test "the server agrees with a plain model from the opening" (steps: Steps) { compare_steps(steps) }

// Random steps alone seldom get a plate in front of a diner.
test "the server agrees with a plain model from the middle of service" (steps: Steps) {
  var start: List<Step> = [:arrive(1), :arrive(2), :arrive(3), :order(2, :eel), :order(3, :tuna)]
  for position in 0..10 { start.push(:make(Choice.all[position % 3], position)) }
  compare_steps(start + [Step.pause(24)] + steps)
}

type Reservations = List<(TableNumber, Gap)> where it.size <= 8

// Random steps alone seldom leave a table with several reserved plates.
test "the server agrees with a plain model once plates have been reserved" (
  reservations: Reservations,
  pause: Pause,
  steps: Steps,
) {
  var start: List<Step> = [:arrive(1), :arrive(2), :arrive(3), :make(:eel, 9), :make(:eel, 5)]
  for (table, gap) in reservations { start += reserving(table, :eel, gap, 2) }
  compare_steps(start + [Step.pause(pause)] + steps)
}

// Random steps alone seldom cancel a request that a plate has been reserved for.
test "the server agrees with a plain model once reserved plates have been cancelled" (
  gaps: [Gap; 5],
  pause: Pause,
  cancelled: Portions,
  steps: Steps,
) {
  var start: List<Step> = [:arrive(1), :arrive(2), :order(1, :eel), :make_for(1, :eel, 9)]
  for gap in gaps { start += reserving(2, :eel, gap, 2) }
  compare_steps(start + [Step.pause(pause), :cancel(2, :eel, cancelled)] + steps)
}

type ShortPause = Int where 0 <= it <= 20

// The table is left with too many reserved plates when some have gone past, some are on their way,
// and some are back.
test "the server agrees with a plain model on which plates are surplus, wherever they are" (
  plates: [(Position, ShortPause); 5],
  cancelled: Portions,
) {
  table = each(1, 3)
  var start: List<Step> = [:arrive(table), :pause(24)]
  for (position, pause) in plates { start += reserving(table, :eel, position, pause) }

  at_table = 8 + 2 * table
  ending = each<List<Step>>(
    [:cancel(table, :eel, cancelled)],
    [:make(:eel, at_table), :pick_up(table, at_table)],
  )
  compare_steps(start + ending + ending)
}

type Rounds = List<(TableNumber, Choice, Gap, Pause)> where it.size <= 10

// Random steps alone seldom let the reservations of several tables lapse.
test "the server agrees with a plain model once reservations have lapsed" (
  rounds: Rounds,
  steps: Steps,
) {
  var start: List<Step> = [:arrive(3), :arrive(2), :arrive(1)]
  for (table, choice, gap, pause) in rounds { start += reserving(table, choice, gap, pause) }
  compare_steps(start + steps)
}

// --- Made-up days ---

// Plays a day of `length` reports in each room, one after another. Returns the replies.
fn compare_days(rooms: [List<Int>], length: Int, seed: u64) -> List<Text> {
  var pair = Pair {}, rng = random.new(seed), replies = List<Text>()
  for sizes in rooms {
    for index in 0..length {
      report = staff.report_at(index, length, sizes, pair.model, edit rng)
      replies.push(pair.compare(report))
    }
  }

  replies
}

// The last line shows that the made-up days go everywhere that they're meant to.
test "the server agrees with a plain model through a long day in each room" {
  replies = compare_days(staff.rooms, 400, each(u64(1), u64(2), u64(3))).join("\n")
  missing = [
    "OK taken",
    "OK discarded",
    "OK eaten",
    "FLAG",
    "short of",
    "had expired",
    "is not reserved",
    "was for table",
    "ERR out_of_reach",
    "ERR empty_seat",
    "ERR not_requested",
    "ERR too_many_diners",
    "ERR table_in_use",
    "ERR last_orders",
    "ERR past",
    "ERR already_open",
    "ERR too_early",
    "ERR not_open",
    "CANCELLED",
    "SLOWEST",
    "LEAST_VARIETY",
  ].filter(words => not replies.contains(words))
  expect missing == []
}

type TableSize = Int where 1 <= it <= 40
type Sizes = List<TableSize> where 1 <= it.size <= 5

test "the server agrees with a plain model for two days in any rooms" (
  first: Sizes,
  second: Sizes,
  seed: u64,
) {
  _ = compare_days([first, second].map(sizes => sizes.map(size => Int(size))), 40, seed)
}

// --- Exact moments, which steps and made-up days seldom hit ---

type SmallTable = Int where 1 <= it <= 6
type SmallRoom = List<SmallTable> where 1 <= it.size <= 4

fn all_tables(room: SmallRoom) -> List<Int> { List.filled_by(room.size, index => index + 1) }

// Opens the room, seats one diner at each of these tables, and then plays the reports.
fn Pair.in_room(room: SmallRoom, tables: [Int], reports: List<Report>) -> Pair {
  seatings = tables.map(table => Report.arrive(table, 1))
  Pair.after([Report.open(room.map(size => Int(size)))] + seatings + reports)
}

// Calls `check` now, and after each second that passes, until it has been called `seconds` times.
fn Pair.at_each_second(edit self, seconds: Int, check: fn(edit Pair)) {
  start = @model.now
  for time in start..start + seconds {
    @play(:time(time))
    check(edit self)
  }
}

// Long enough for a new plate to go round, and for the last table's minute to run out.
fn Pair.lap_and_a_minute(self) -> Int { 4 * @model.belt_size() + 70 }

// Each table reports that it took plate 1, in a copy of the day.
fn Pair.try_every_take(self) {
  for table in 1..=@model.sizes.size {
    var trial = copy self
    trial.play(:pick_up(@model.first_seat(table), 1))
  }
}

test "at every second of a plate's first laps, just the right tables can report it" (
  room: SmallRoom,
  gap: Gap,
  made_at: Pause,
) {
  var pair = Pair.in_room(room, all_tables(room), [:time(made_at), :make(:eel, [gap])])
  pair.at_each_second(pair.lap_and_a_minute(), (edit now) => now.try_every_take())
}

test "at every second of a reserved plate's first laps, BELT and NEXT say whether it still is" (
  room: SmallRoom,
  gap: Gap,
  made_at: Pause,
) {
  table = each(1, room.size)
  var pair = Pair.in_room(
    room,
    [table],
    [:order(table, :eel, 1), :time(made_at), :make_for(table, :eel, [gap])],
  )
  pair.at_each_second(pair.lap_and_a_minute(), (edit now) => {
    expect now.chef.send("BELT") == now.model.belt_reply()
    check_advice(now.model, edit now.chef)
  })
}

type NearKitchen = Int where 0 <= it < 28

// These rooms have belts of 12 to 58 positions, so on some a gap is back within the minute.
test "wherever and whenever a plate is reported, it goes on as if it had been reported in time" (
  room: SmallRoom,
  position: NearKitchen,
  reported_at: Pause,
) {
  owner = each(1, room.size)
  var pair = Pair.in_room(room, all_tables(room), [
    :order(owner, :eel, 1),
    :time(reported_at),
    :make_for(owner, :eel, [position]),
  ])
  pair.at_each_second(130, (edit now) => {
    check_listings(now.model, edit now.chef)
    now.try_every_take()
  })
}

type LastSeats = Int where 1 <= it <= 10

// Only a lap this long has a plate flagged on its first. That's 8 to 80 seconds after it has moved
// on from table 2, and just as it moves on from table 3.
test "a reserved plate is counted once, whether its flag or the end of its minute comes first" (
  seats: LastSeats,
  pauses: [Pause; 4],
) {
  table = each(2, 3)
  var pair = Pair.after([
    :open([150, 1, seats]),
    :arrive(table, 1),
    :order(table, :tuna, 3),
    :make_for(table, :tuna, [9, 8]),
    :time(1_200),
  ])
  for pause in pauses.list() + [70, 70, 70] { _ = pair.compare(:time(pair.model.now + pause)) }
  expect pair.chef.send("NEXT").contains("WARN table {table} let 2 tuna go by\n")
}

// --- Following the advice ---

type Orders = List<(TableNumber, Choice, Portions)> where it.size <= 8

// Each table takes every plate that isn't reserved for another.
fn Pair.take_all_that_comes(edit self) {
  while not @model.belt().is_empty() {
    for plate in @model.belt() {
      table = @model.table_facing(@model.position(plate))
      if table != 0 and (plate.reserved_for else table) == table {
        @play(:pick_up(@model.first_seat(table), plate.id))
      }
    }

    @play(:time(@model.now + 4))
  }
}

// This doesn't use the model's idea of which plate counts for which request.
test "if the chef follows one NEXT and cleans down, just the plates listed as waiting are missed" (
  kitchen: [Choice?; 10],
  pause: Pause,
  orders: Orders,
) {
  var pair = Pair.after([:open([1, 1, 1]), :arrive(1, 1), :arrive(2, 1), :arrive(3, 1)])
  for position, place in kitchen {
    if place is some(choice) { pair.play(:make(choice.item, [position])) }
  }

  pair.play(:time(pause))
  for (table, choice, plates) in orders { pair.play(:order(table, choice.item, plates)) }
  pair.play(:last_orders)

  var listed = 0
  advice = pair.chef.send("NEXT")
  for line in advice.lines() {
    if line.starts_with("MAKE") {
      batch = Batch.of(line)
      table = batch.table else panic("{line} wasn't ordered")
      pair.play(:make_for(table, batch.item, batch.positions))
    } else if line.words().list() is ["WAITING", _, _, _, plates] {
      listed += plates.to_int() else panic("{line} has no count")
    }
  }

  pair.take_all_that_comes()
  expect pair.chef.send("CLOSE").lines().first_where(line => line.starts_with("MISSED"))
    == "MISSED requests {listed}"
}
