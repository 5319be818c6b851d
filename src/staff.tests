// Makes up a day's reports. They're chosen by looking at the model, so that most make sense and a
// run gets deep into a day, but some name the wrong seat, table, plate, gap or time.
import random { Rng }
import ./model { Item, Model, Report }

// A lap takes 120 seconds in the first room, and just ten minutes in the second. In the last it
// takes 1,640, and a plate of tuna is flagged after one.
pub const rooms: List<List<Int>> = [[2, 4, 1, 3], [3, 62, 1, 4], [4, 2, 90, 3], [2, 1, 193, 4]]

// Last orders are called after three quarters of a day's `length` reports, and the last few come
// after closing.
pub fn report_at(index: Int, length: Int, sizes: [Int], model: Model, edit rng: Rng) -> Report {
  if index == 0 { return :open(copy sizes) }
  if index == length * 3 / 4 { return :last_orders }
  if index == length - 4 { return :close }
  if rng.below(40) > 0 { return some_report(model, edit rng) }

  // The day is begun or ended at the wrong time.
  match model.phase {
    :opening | :service => if rng.below(2) == 0 { :close } else { :open([1]) }
    :last_orders => if rng.below(2) == 0 { :last_orders } else { :open([1]) }
    :closed => if rng.below(2) == 0 { :last_orders } else { :close }
  }
}

fn some_report(model: Model, edit rng: Rng) -> Report {
  match rng.below(110) {
    0..=11 => :make(some_item(edit rng), some_positions(edit rng))
    12..=21 => make_for(model, edit rng)
    22..=43 => pick_up(model, edit rng)
    44..=47 => :discard(some_plate(model, edit rng))
    48..=57 => :arrive(rng.below(model.sizes.size + 2), 1 + rng.below(4))
    58..=60 => :leave(rng.below(model.sizes.size + 2))
    61..=72 => :order(rng.below(model.sizes.size + 2), some_item(edit rng), 1 + rng.below(3))
    73..=77 => cancel(model, edit rng)
    78..=82 => :join(rng.below(model.sizes.size + 2), 1 + rng.below(2))
    else => :time(max(some_time(model, edit rng), 0))
  }
}

// Most of these are in the kitchen. The others left it up to 68 seconds ago.
fn some_positions(edit rng: Rng) -> List<Int> {
  List.filled_by(1 + rng.below(3), _ => if rng.below(5) > 0 {
    rng.below(10)
  } else {
    10 + rng.below(17)
  })
}

// Most of these are for a dish that the table has ordered.
fn make_for(model: Model, edit rng: Rng) -> Report {
  requests = model.parties.flat_map(party => party.requests)
  if rng.below(4) > 0 and rng.choice(requests) is some(request) {
    return :make_for(request.table, request.item, some_positions(edit rng))
  }

  :make_for(rng.below(model.sizes.size + 2), some_item(edit rng), some_positions(edit rng))
}

// Most of these are too, though some are for more plates than it has requests for.
fn cancel(model: Model, edit rng: Rng) -> Report {
  requests = model.parties.flat_map(party => party.requests)
  if rng.below(4) > 0 and rng.choice(requests) is some(request) {
    return :cancel(request.table, request.item, 1 + rng.below(3))
  }

  :cancel(rng.below(model.sizes.size + 2), some_item(edit rng), 1)
}

// Two dishes come up often, so that requests and plates meet.
fn some_item(edit rng: Rng) -> Item {
  if rng.below(3) == 0 { return Item.all[rng.below(Item.all.size)] }
  if rng.below(2) == 0 { :tuna } else { :eel }
}

fn some_plate(model: Model, edit rng: Rng) -> Int { rng.below(model.plates.size + 2) }

// A diner, or the seat beside one, reaches for a plate that's at their table or just outside it. Or
// they report one whose place on the belt went by up to 68 seconds ago.
fn pick_up(model: Model, edit rng: Rng) -> Report {
  party = rng.choice(model.parties) else return :pick_up(1, some_plate(model, edit rng))
  seat = model.first_seat(party.table) + rng.below(party.diners + 1)
  start = 8 + 2 * model.first_seat(party.table)
  end = start + 2 * model.sizes[party.table - 1]
  steps_late = if rng.below(2) == 0 { 0 } else { 16 }
  near = model.belt().filter(plate => {
    start - 1 <= model.position(plate) <= end
      or (model.position(plate) - end).floor_mod(model.belt_size()) <= steps_late
  })

  // Few of those are reserved for another table, so one that is gets picked more often.
  others = near.filter(plate => (plate.reserved_for else party.table) != party.table)
  if rng.below(2) == 0 and rng.choice(others) is some(plate) { return :pick_up(seat, plate.id) }
  :pick_up(seat, rng.choice(near)?.id else some_plate(model, edit rng))
}

fn some_time(model: Model, edit rng: Rng) -> Int {
  match rng.below(20) {
    0 => model.now - 1
    1..=2 => model.now + rng.below(900)
    3..=7 => time_of_an_arrival(model, edit rng)
    else => model.now + rng.below(24)
  }
}

// When some plate will be at some table. On a long belt that would seldom happen by chance.
fn time_of_an_arrival(model: Model, edit rng: Rng) -> Int {
  party = rng.choice(model.parties) else return model.now
  start = 8 + 2 * model.first_seat(party.table)
  steps = model.belt().map(plate => (start - model.position(plate)).floor_mod(model.belt_size()))
  model.now + 4 * (steps.min() else 0)
}
