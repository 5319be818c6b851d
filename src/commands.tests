// Compares the protocol with a plain model, which keeps every plate ever made and works out where
// each one is from the time. The restaurant has three tables of one seat, so a lap takes 64
// seconds.
import ./terminal { Terminal }

const belt_size = 16

table Item | life: Int {
  tuna     | 1_800
  eel      | 2_700
  inari    | 3_600
}

type Seat = Int where 1 <= it <= 3
type Position = Int where 0 <= it < belt_size
type Pause = Int where 0 <= it <= 70

type Step =
  | make(Item, Position)
  | discard(Position)
  | pick_up(Seat, Position)
  | arrive(Seat)
  | leave(Seat)
  | order(Seat, Item)
  | pause(Pause)
  | long_pause(Pause)
  | last_orders

type Steps = List<Step> where it.size <= 40
type Fate = circling | taken | discarded

data ModelPlate {
  item: Item,
  made_at: Int,
  start: Int,
  fate: Fate = :circling,
  is_flagged: Bool = false,
}

data Model {
  now: Int = 0,
  plates: List<ModelPlate> = [],
  seated: Set<Int> = Set(),
  requests: List<(Int, Item)> = [],
  has_last_orders: Bool = false,
}

fn ModelPlate.position(self, now: Int) -> Int { (@start + now / 4 - @made_at / 4) % belt_size }

// Returns 0 for a gap.
fn Model.id_at(self, position: Int) -> Int {
  (@plates.find_where(plate => plate.fate is :circling and plate.position(@now) == position)
      else -1)
    + 1
}

fn Model.wait_until(edit self, time: Int) {
  while @now < time {
    @now += 1
    id = @id_at(0)
    if @now % 4 != 0 or id == 0 { continue }
    edit plate = @plates[id - 1]
    if not plate.is_flagged and @now + 4 * belt_size > plate.made_at + plate.item.life {
      plate.is_flagged = true
      return
    }
  }
}

// Returns the request for a step, and whether it should be accepted.
fn Model.apply(edit self, step: Step) -> (Text, Bool) {
  match step {
    :make(item, position) => {
      is_allowed = position < 10 and @id_at(position) == 0
      if is_allowed {
        @plates.push(ModelPlate { item, made_at: @now, start: position })
      }

      ("MAKE {item.name} {position}", is_allowed)
    }
    :discard(position) => {
      id = @id_at(position)
      if id != 0 { @plates[id - 1].fate = :discarded }
      ("DISCARD {id}", id != 0)
    }
    :pick_up(seat, position) => {
      id = @id_at(position)
      is_allowed = id != 0 and @seated.has(seat) and position / 2 == 4 + seat
      if is_allowed {
        @plates[id - 1].fate = :taken
        if @requests.find((seat, @plates[id - 1].item)) is some(at) { @requests.remove(at) }
      }

      ("TAKE {seat} {id}", is_allowed)
    }
    :arrive(seat) => ("SEAT {seat} 1", not @has_last_orders and @seated.add(seat))
    :leave(seat) => {
      was_seated = @seated.has(seat)
      @seated.swap_remove(seat)
      @requests.retain(request => request.0 != seat)
      ("LEAVE {seat}", was_seated)
    }
    :order(seat, item) => {
      is_allowed = @seated.has(seat) and not @has_last_orders
      if is_allowed { @requests.push((seat, item)) }
      ("ORDER {seat} {item.name}", is_allowed)
    }
    :pause(seconds) => @pause(seconds)
    :long_pause(seconds) => @pause(1_700 + seconds)
    :last_orders => ("LAST", not replace(edit @has_last_orders, true))
  }
}

fn Model.pause(edit self, seconds: Int) -> (Text, Bool) {
  time = @now + seconds
  @wait_until(time)
  ("TIME {time}", true)
}

fn Model.check_plates(self, edit chef: Terminal) {
  var listing = "", flags = List<Text>()
  for position in 0..belt_size {
    id = @id_at(position)
    if id == 0 { continue }
    plate = @plates[id - 1]
    expect plate.is_flagged or @now < plate.made_at + plate.item.life
    line = "{id} {plate.item.name} at {position} expires {plate.made_at + plate.item.life}"
    listing.add("PLATE {line}{if plate.is_flagged { " flagged" } else { "" }}\n")
    if plate.is_flagged { flags.push("FLAG {line}") }
  }

  [on_belt, taken, discarded] = Fate.all.map(fate => @plates.count(plate => plate.fate == fate))
    else panic("there are three fates")
  expect chef.send("BELT") == "{listing}OK time {@now} plates {on_belt}"
  expect chef.send("TIME {@now}") == (flags + ["OK time {@now}"]).join("\n")
  expect chef.send("REPORT")
    .contains("TOTAL made {@plates.size} taken {taken} discarded {discarded} on_belt {on_belt}\n")
}

fn Model.check_advice(self, edit chef: Terminal) {
  reply = chef.send("NEXT")
  var obedient = copy chef, dishes = Set<Text>()
  for line in reply.lines().filter(line => line.starts_with("MAKE")) {
    obedient.run(line)
    words = line.cut('#').0.words().list()
    expect dishes.add(words[1]) and 1 <= words.size - 2 <= 3
    if @has_last_orders {
      expect words.size - 2 <= @requests.count(request => request.1.name == words[1])
    }
  }

  // A request isn't ignored while there's a gap for it and none of its dish on the belt.
  has_gap = any position in 0..10 { @id_at(position) == 0 }
  is_missing = @requests.any(
    request => not @plates.any(
      plate => plate.item == request.1 and plate.fate is :circling and not plate.is_flagged
    )
  )
  if has_gap and is_missing { expect reply.contains("ordered by table") }
}

fn compare(steps: [Step]) {
  var chef = Terminal.after(["OPEN 1 1 1"]), model = Model {}
  for step in steps {
    (request, is_allowed) = model.apply(step)
    expect chef.send(request).starts_with("ERR") == not is_allowed
    model.check_plates(edit chef)
    model.check_advice(edit chef)
  }
}

test "the server agrees with a plain model from the opening" (steps: Steps) { compare(steps) }

// Random steps alone seldom get a plate in front of a diner.
test "the server agrees with a plain model from the middle of service" (steps: Steps) {
  var start: List<Step> = [:arrive(1), :arrive(2), :arrive(3), :order(2, :eel), :order(3, :tuna)]
  for position in 0..10 { start.push(:make(Item.all[position % 3], position)) }
  compare(start + [Step.pause(24)] + steps)
}
