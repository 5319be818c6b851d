// Compares every reply with that of the plain model in model.tests.
import random
import ./model { Item, Model, Report, Request }
import ./staff
import ./terminal { Terminal }

fn check_listings(model: Model, edit chef: Terminal) {
  for plate in model.belt() { expect plate.is_flagged or model.now < plate.expires_at() }
  for plate in model.belt() {
    table = plate.reserved_for else continue
    expect model.reserved(table, plate.item).size <= model.requested(table, plate.item)
  }

  expect chef.send("BELT") == model.belt_reply()
  expect chef.send("TABLES") == model.tables_reply()
  expect chef.send("REPORT") == model.report_reply()
  if model.phase is :closed { return }
  expect chef.send("TIME {model.now}") == "{model.flag_lines()}OK time {model.now}"
}

// A line of advice.
data Batch { item: Item, positions: List<Int>, table: Int?, comment: Text }

fn Batch.of(line: Str) -> Batch {
  (request, comment) = line.cut_text(" # ")
  (plates, table) = request.cut_text(" FOR ")
  words = plates.words().list()
  Batch {
    item: Item.from_name(words[1]) else panic("{line} names no dish"),
    positions: words[2..].map(word => word.to_int() else panic("{line} has a bad position")),
    table: table.map(word => word.to_int() else panic("{line} has a bad table")),
    comment: comment else panic("{line} has no reason"),
  }
}

// One dish's lines are one for each table, and then at most one for plates that nobody ordered.
fn check_dish(batches: [Batch], requests: [Request], now: Int) {
  var tables = List<Int>()
  for request in requests { tables.push_unique(request.table) }
  expect tables.size <= batches.size <= tables.size + 1
  for i, table in tables {
    own = requests.filter(request => request.table == table)
    expect batches[i].table == table and batches[i].positions.size == own.size
    expect batches[i].comment == "waited {now - own[0].at}"
  }

  for batch in batches[tables.size..] {
    expect batch.table is none
    expect batch.comment == "opening display" or batch.comment.starts_with("for table ")
  }
}

// The model says exactly what's made for requests, which are left waiting or warned of, and how
// much is made for the opening display. It has no forecast, so it leaves open what else is made in
// service.
fn check_advice(model: Model, edit chef: Terminal) {
  reply = chef.send("NEXT")
  expect (reply == "ERR not_open") == (model.phase is :closed)
  if model.phase is :closed { return }

  make_lines = reply.lines().filter(line => line.starts_with("MAKE"))
  var obedient = copy chef
  for line in make_lines { expect obedient.send(line).starts_with("OK plates ") }

  batches = make_lines.map(line => Batch.of(line))
  positions = batches.flat_map(batch => batch.positions)
  expect reply
    == model.flag_lines()
      + make_lines.map(line => "{line}\n").join("")
      + model.waiting_lines()
      + model.warning_lines()
      + "OK {model.phase.name} plates {positions.size}"
  expect positions == model.gaps().first_items(positions.size)

  requests = model.requests_to_make()
  var items = List<Item>()
  for request in requests { items.push_unique(request.item) }
  by_dish = batches.chunks_by(batch => batch.item)
  expect by_dish.first_items(items.size).map(same => same[0].item) == items
  var dishes = Set<Item>()
  for same in by_dish {
    expect dishes.add(same[0].item) and 1 <= same.sum(batch => batch.positions.size) <= 3
    check_dish(same, requests.filter(request => request.item == same[0].item), model.now)
  }

  if model.phase is :opening {
    shortfall = model.belt_size() / 4 - model.belt().count(plate => not plate.is_flagged)
    expect positions.size == shortfall.clamp(0, model.gaps().size)
  } else if model.phase is :last_orders or model.parties.is_empty() {
    expect positions.size == requests.size
  }
}

// Returns the reply.
fn compare(edit model: Model, edit chef: Terminal, report: Report) -> Text {
  reply = chef.send(report.line())
  expect reply == model.apply(report)
  check_listings(model, edit chef)
  check_advice(model, edit chef)
  reply
}

// Steps in a restaurant so small that generated ones often meet. It has three tables of one seat,
// so a lap takes 64 seconds.
const few_items: List<Item> = [:tuna, :eel, :inari]

type Choice = Int where 0 <= it < 3
type Seat = Int where 1 <= it <= 3
type Position = Int where 0 <= it < 16
type Portions = Int where 1 <= it <= 5
type Pause = Int where 0 <= it <= 70

type Step =
  | make(Choice, Position)
  | make_for(Seat, Choice, Position)
  | discard(Position)
  | pick_up(Seat, Position)
  | arrive(Seat)
  | leave(Seat)
  | order(Seat, Choice)
  | cancel(Seat, Choice, Portions)
  | pause(Pause)
  | long_pause(Pause)
  | last_orders

type Steps = List<Step> where it.size <= 40

fn Step.report(self, model: Model) -> Report {
  match self {
    :make(choice, position) => :make(few_items[choice], [position])
    :make_for(seat, choice, position) => :make_for(seat, few_items[choice], [position])
    :discard(position) => :discard(model.id_at(position))
    :pick_up(seat, position) => :pick_up(seat, model.id_at(position))
    :arrive(seat) => :arrive(seat, 1)
    :leave(seat) => :leave(seat)
    :order(seat, choice) => :order(seat, few_items[choice], 1)
    :cancel(seat, choice, plates) => :cancel(seat, few_items[choice], plates)
    :pause(seconds) => :time(model.now + seconds)
    :long_pause(seconds) => :time(model.now + 1_700 + seconds)
    :last_orders => :last_orders
  }
}

fn compare_steps(steps: [Step]) {
  var chef = Terminal.after(["OPEN 1 1 1"]), model = Model { sizes: [1, 1, 1], phase: :opening }
  for step in steps { _ = compare(edit model, edit chef, step.report(model)) }
}

test "the server agrees with a plain model from the opening" (steps: Steps) { compare_steps(steps) }

// Random steps alone seldom get a plate in front of a diner.
test "the server agrees with a plain model from the middle of service" (steps: Steps) {
  var start: List<Step> = [:arrive(1), :arrive(2), :arrive(3), :order(2, 1), :order(3, 0)]
  for position in 0..10 { start.push(:make(position % 3, position)) }
  compare_steps(start + [Step.pause(24)] + steps)
}

// Plays a day of `length` reports in each room, one after another. Returns the replies.
fn compare_days(rooms: [List<Int>], length: Int, seed: u64) -> List<Text> {
  var chef = Terminal {}, model = Model {}, rng = random.new(seed), replies = List<Text>()
  for sizes in rooms {
    for index in 0..length {
      report = staff.report_at(index, length, sizes, model, edit rng)
      replies.push(compare(edit model, edit chef, report))
    }
  }

  replies
}

// The last line shows that the made-up days go everywhere that they're meant to.
test "the server agrees with a plain model through a long day in each room" {
  replies = compare_days(staff.rooms, 400, each(u64(1), u64(2), u64(3))).join("\n")
  missing = [
    "OK taken",
    "OK discarded",
    "OK eaten",
    "FLAG",
    "short of",
    "had expired",
    "is not reserved",
    "was for table",
    "ERR out_of_reach",
    "ERR empty_seat",
    "ERR not_requested",
    "ERR too_many_diners",
    "ERR table_in_use",
    "ERR last_orders",
    "ERR past",
    "ERR already_open",
    "ERR too_early",
    "ERR not_open",
    "CANCELLED",
    "SLOWEST",
    "LEAST_VARIETY",
  ].filter(words => not replies.contains(words))
  expect missing == []
}

type TableSize = Int where 1 <= it <= 40
type Sizes = List<TableSize> where 1 <= it.size <= 5

test "the server agrees with a plain model for two days in any rooms" (
  first: Sizes,
  second: Sizes,
  seed: u64,
) {
  _ = compare_days([first, second].map(sizes => sizes.map(size => Int(size))), 40, seed)
}

// Compares only the reply, which is quicker than `compare`.
fn play(edit model: Model, edit chef: Terminal, report: Report) {
  expect chef.send(report.line()) == model.apply(report)
}

type SmallTable = Int where 1 <= it <= 6
type SmallRoom = List<SmallTable> where 1 <= it.size <= 4
type Gap = Int where 0 <= it < 10

// The made-up days seldom report a plate in the very second that it comes or goes.
test "at every second of a plate's first laps, just the right tables can report it" (
  room: SmallRoom,
  gap: Gap,
  made_at: Pause,
) {
  sizes = room.map(size => Int(size))
  tables = List.filled_by(sizes.size, index => index + 1)
  var chef = Terminal {}, model = Model {}
  seatings = tables.map(table => Report.arrive(table, 1))
  for report in [Report.open(sizes)] + seatings + [Report.time(made_at), :make(:eel, [gap])] {
    play(edit model, edit chef, report)
  }

  for time in made_at..made_at + 4 * model.belt_size() + 70 {
    play(edit model, edit chef, :time(time))
    for table in tables {
      var trial = copy chef, expected = copy model
      play(edit expected, edit trial, :pick_up(model.first_seat(table), 1))
    }
  }
}

type Stand = (Seat, Gap)
type Stands = List<Stand> where it.size <= 8

// Random steps seldom leave a table with several plates on stands, either.
test "the server agrees with a plain model once plates have been reserved" (
  stands: Stands,
  pause: Pause,
  steps: Steps,
) {
  var start: List<Step> = [:arrive(1), :arrive(2), :arrive(3), :make(1, 9), :make(1, 5)]
  for (table, gap) in stands {
    start += [Step.order(table, 1), :make_for(table, 1, gap), :pause(2)]
  }

  compare_steps(start + [Step.pause(pause)] + steps)
}

// Nor do they often cancel the requests that those plates were made for.
test "the server agrees with a plain model once reserved plates have been cancelled" (
  gaps: [Gap; 5],
  pause: Pause,
  cancelled: Portions,
  steps: Steps,
) {
  var start: List<Step> = [:arrive(1), :arrive(2), :order(1, 1), :make_for(1, 1, 9)]
  for gap in gaps { start += [Step.order(2, 1), :make_for(2, 1, gap), :pause(2)] }
  compare_steps(start + [Step.pause(pause), :cancel(2, 1, cancelled)] + steps)
}

type ShortPause = Int where 0 <= it <= 20

// Or leave a table with too many when some have gone past, some are on their way, and some are
// back.
test "the server agrees with a plain model on which plates are surplus, wherever they are" (
  stands: [(Position, ShortPause); 5],
  cancelled: Portions,
) {
  table = each(1, 3)
  var start: List<Step> = [:arrive(table), :pause(24)]
  for (position, pause) in stands {
    start += [Step.order(table, 1), :make_for(table, 1, position), :pause(pause)]
  }

  at_table = 8 + 2 * table
  ending = each<List<Step>>(
    [:cancel(table, 1, cancelled)],
    [:make(1, at_table), :pick_up(table, at_table)],
  )
  compare_steps(start + ending + ending)
}

type Rounds = List<(Seat, Choice, Gap, Pause)> where it.size <= 10

// Or let several tables' plates go by.
test "the server agrees with a plain model once reserved plates have gone by" (
  rounds: Rounds,
  steps: Steps,
) {
  var start: List<Step> = [:arrive(3), :arrive(2), :arrive(1)]
  for (table, choice, gap, pause) in rounds {
    start += [Step.order(table, choice), :make_for(table, choice, gap), :pause(pause)]
  }

  compare_steps(start + steps)
}

test "at every second of a reserved plate's first laps, BELT and NEXT say whether it still is" (
  room: SmallRoom,
  gap: Gap,
  made_at: Pause,
) {
  sizes = room.map(size => Int(size))
  table = each(1, sizes.size)
  var chef = Terminal {}, model = Model {}
  start: List<Report> = [:open(sizes), :arrive(table, 1), :order(table, :eel, 1), :time(made_at)]
  for report in start + [Report.make_for(table, :eel, [gap])] {
    play(edit model, edit chef, report)
  }

  for time in made_at..made_at + 4 * model.belt_size() + 70 {
    play(edit model, edit chef, :time(time))
    expect chef.send("BELT") == model.belt_reply()
    check_advice(model, edit chef)
  }
}

type LastSeats = Int where 1 <= it <= 10

// Only a lap this long has a plate flagged on its first. That's 8 to 80 seconds after it has moved
// on from table 2, and just as it moves on from table 3.
test "a reserved plate is counted once, whether its flag or the end of its minute comes first" (
  seats: LastSeats,
  pauses: [Pause; 4],
) {
  table = each(2, 3)
  var chef = Terminal {}, model = Model {}
  start: List<Report> = [
    :open([150, 1, seats]),
    :arrive(table, 1),
    :order(table, :tuna, 3),
    :make_for(table, :tuna, [9, 8]),
    :time(1_200),
  ]
  for report in start { play(edit model, edit chef, report) }
  for pause in pauses.list() + [70, 70, 70] {
    _ = compare(edit model, edit chef, :time(model.now + pause))
  }

  expect chef.send("NEXT").contains("WARN table {table} let 2 tuna go by\n")
}

type NearKitchen = Int where 0 <= it < 28

// These rooms have belts of 12 to 58 positions, so on some a gap is back within the minute.
test "wherever and whenever a plate is reported, it goes on as if it had been reported in time" (
  room: SmallRoom,
  position: NearKitchen,
  reported_at: Pause,
) {
  sizes = room.map(size => Int(size))
  tables = List.filled_by(sizes.size, index => index + 1)
  owner = each(1, sizes.size)
  var chef = Terminal {}, model = Model {}
  seatings = tables.map(table => Report.arrive(table, 1))
  ending: List<Report> = [
    :order(owner, :eel, 1),
    :time(reported_at),
    :make_for(owner, :eel, [position]),
  ]
  for report in [Report.open(sizes)] + seatings + ending { play(edit model, edit chef, report) }
  for time in reported_at..reported_at + 130 {
    play(edit model, edit chef, :time(time))
    check_listings(model, edit chef)
    for table in tables {
      var trial = copy chef, expected = copy model
      play(edit expected, edit trial, :pick_up(model.first_seat(table), 1))
    }
  }
}

type Orders = List<(Seat, Choice, Portions)> where it.size <= 8

// Each table takes every plate that isn't on another table's stand.
fn take_all_that_comes(edit model: Model, edit chef: Terminal) {
  while not model.belt().is_empty() {
    for plate in model.belt() {
      table = model.table_facing(model.position(plate))
      if table != 0 and (plate.reserved_for else table) == table {
        play(edit model, edit chef, :pick_up(model.first_seat(table), plate.id))
      }
    }

    play(edit model, edit chef, :time(model.now + 4))
  }
}

// This doesn't use the model's idea of which plate counts for which request.
test "if the chef follows one NEXT and cleans down, just the plates listed as waiting are missed" (
  kitchen: [Choice?; 10],
  pause: Pause,
  orders: Orders,
) {
  var chef = Terminal {}, model = Model {}
  var reports: List<Report> = [:open([1, 1, 1]), :arrive(1, 1), :arrive(2, 1), :arrive(3, 1)]
  for position, place in kitchen {
    if place is some(choice) { reports.push(:make(few_items[choice], [position])) }
  }

  reports.push(:time(pause))
  for (table, choice, plates) in orders { reports.push(:order(table, few_items[choice], plates)) }
  for report in reports + [Report.last_orders] { play(edit model, edit chef, report) }

  var listed = 0
  for line in chef.send("NEXT").lines() {
    if line.starts_with("MAKE") {
      batch = Batch.of(line)
      table = batch.table else panic("{line} wasn't ordered")
      play(edit model, edit chef, :make_for(table, batch.item, batch.positions))
    } else if line.words().list() is ["WAITING", _, _, _, plates] {
      listed += plates.to_int() else panic("{line} has no count")
    }
  }

  take_all_that_comes(edit model, edit chef)
  expect chef.send("CLOSE").lines().first_where(line => line.starts_with("MISSED"))
    == "MISSED requests {listed}"
}
