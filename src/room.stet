// The tables, and who is at them. Tables and seats are numbered from 1, in the belt's direction.
import server/store
import ./belt { Belt, has_lapsed }
import ./layout { SeatCount, TableSizes, Time }
import ./menu { Dish }
import ./party { Party, Portions }
import ./refusal { Refusal }
import ./requests
import ./variety { View }

// The requests that have been filled at a table today, and the seconds from ORDER to TAKE.
pub data Waits { filled: Size = 0, total: Size = 0, longest: Size = 0 }

fn Waits.add(edit self, seconds: Size) {
  @filled += 1
  @total += seconds
  @longest = max(@longest, seconds)
}

pub data Table {
  number: Size,
  first_seat: SeatCount,
  seats: SeatCount,
  party: Party? = none,
  waits: Waits = Waits {},
}

pub fn Table.last_seat(self) -> Int { @first_seat + @seats - 1 }

// Diners sit from the table's first seat on.
pub fn Table.has_diner_in(self, seat: Int) -> Bool {
  @party is some(party) and @first_seat <= seat < @first_seat + party.diners
}

pub fn Table.first_position(self) -> Int { layout.position_of_seat(@first_seat) }

// A plate has moved on from the table when it gets here. For the last table that's the belt's size.
pub fn Table.end_position(self) -> Int { layout.position_of_seat(@first_seat + @seats) }

// Diners pass plates to each other, so each can get any plate in front of the table.
pub fn Table.can_reach(self, position: Int) -> Bool {
  @first_position() <= position < @end_position()
}

pub fn Table.requested(self, dish: Dish) -> Size {
  if @party is some(party) { party.requested(dish) } else { 0 }
}

// When the request at this place in the table's queue for the dish was ordered.
pub fn Table.ordered_at(self, dish: Dish, place: Size) -> Time {
  require place < @requested(dish)
  claim result == @time_at(dish, place)

  party = @party else panic("a request has a party")
  party.requests[Int(dish)].ordered_at(place)
}

// The same for claims.
pub spec fn Table.time_at(self, dish: Dish, place: Int) -> Int {
  if @party is some(party) { party.requests[Int(dish)].time_at(place) } else { 0 }
}

pub spec fn Table.all_open(self) -> Int {
  if @party is some(party) { party.requests.sum(each => each.count) } else { 0 }
}

pub spec fn Table.lapses(self, dish: Dish) -> Int { @party?.lapses[Int(dish)] else 0 }

pub proof fn oldest_is_first(table: Table, dish: Dish) {
  claim every later in 0..table.requested(dish) {
    every earlier in 0..=later { table.time_at(dish, earlier) <= table.time_at(dish, later) }
  }

  if table.party is some(party) { requests.oldest_is_first(party.requests[Int(dish)]) }
}

pub type Room {
  pub readonly tables: List<Table>,
  pub readonly views: List<View>,             // one for each seat
  pub readonly missed_requests: Size = 0,     // plates that parties ordered, and left without
  pub readonly cancelled_requests: Size = 0,  // plates too
}
  // The tables are in order, and no seat is at two of them.
  // allow(slow-guard): a room has 200 tables at most.
  claim every i, table in @tables {
    table.number == i + 1
      and every j in 0..i { @tables[j].first_seat + @tables[j].seats <= table.first_seat }
  }

  claim every table in @tables {
    if table.party is some(party) { party.diners <= table.seats }
  }

pub Room is store.Row

pub fn Room.new(sizes: TableSizes) -> Room {
  claim result.accounted_for() == 0

  var tables = List<Table>()
  for index, seats in sizes {
    tables.push(Table { number: index + 1, first_seat: sizes[..index].sum() + 1, seats })
  }

  Room { tables, views: List.filled(sizes.sum(), View {}) }
}

// The plates of a dish that have been ordered and not yet taken.
pub fn Room.requested(self, dish: Dish) -> Int { @tables.sum(table => table.requested(dish)) }

// The same for claims, where a sum can't overflow.
pub spec fn Room.open_requests(self, dish: Dish) -> Int {
  @tables.sum(table => table.requested(dish))
}

// The day's requests that are open, filled, missed or cancelled.
pub spec fn Room.accounted_for(self) -> Int {
  @tables.sum(table => table.all_open() + table.waits.filled)
    + @missed_requests
    + @cancelled_requests
}

pub fn Room.table(self, number: Size) -> read Table fails Refusal {
  @tables.get(number - 1) else fail Refusal.no_such_table
}

pub fn Room.table_with_diner_in(self, seat: Int) -> Table fails Refusal {
  @tables.first_where(table => table.has_diner_in(seat)) else fail Refusal.empty_seat
}

pub fn Room.seat(edit self, number: Size, diners: SeatCount) fails Refusal {
  edit table = @table_to_edit(number)
  if table.party is not none { fail Refusal.table_in_use }
  if diners > table.seats { fail Refusal.too_many_diners }
  table.party = Party(diners)
}

pub fn Room.join(edit self, number: Size, diners: SeatCount) fails Refusal {
  edit table = @table_to_edit(number)
  edit party = table.party else fail Refusal.empty_table
  if party.diners + diners > table.seats { fail Refusal.too_many_diners }
  party.join(diners)
}

// Returns how many open requests the table now has for the dish.
pub fn Room.order(edit self, number: Size, dish: Dish, portions: Portions, now: Time) -> Size
    fails Refusal {
  edit party = @party_to_edit(number)
  party.order(dish, portions, now)
  party.requested(dish)
}

// Returns how many open requests the table still has for the dish.
pub fn Room.serve(edit self, number: Size, dish: Dish, now: Time) -> Size fails Refusal {
  claim succeeds
    == (1 <= number <= (old @tables).size and (old @tables)[number - 1].party is not none)
  claim @tables.size == (old @tables).size and every index, table in old @tables {
    every each in Dish.all {
      filled = if index + 1 == number and each == dish { 1 } else { 0 }
      @tables[index].requested(each) == max(table.requested(each) - filled, 0)
        and every place in 0..@tables[index].requested(each) {
          @tables[index].time_at(each, place) == table.time_at(each, place + filled)
        }
    }
  }

  claim has_same_totals(old self, self)

  ordered_at = @party_to_edit(number).eat(dish) else return 0
  edit table = @tables[number - 1]
  table.waits.add(now - ordered_at)
  table.requested(dish)
}

// Returns how many open requests the table still has for the dish.
pub fn Room.cancel(edit self, number: Size, dish: Dish, plates: Size) -> Size fails Refusal {
  claim @accounted_for() == (old self).accounted_for()

  edit party = @party_to_edit(number)
  party.cancel(dish, plates)
  still_requested = party.requested(dish)
  @cancelled_requests += plates
  still_requested
}

// The party's open requests go with it.
pub fn Room.leave(edit self, number: Size) -> Party fails Refusal {
  claim @accounted_for() == (old self).accounted_for()

  party = @table_to_edit(number).party.take() else fail Refusal.empty_table
  @missed_requests += party.all_requested()
  party
}

pub fn Room.clear(edit self) {
  claim @tables.size == (old @tables).size and every table in @tables { table.party is none }
  claim @accounted_for() == (old self).accounted_for()
  claim @missed_requests == old @missed_requests + (old @tables).sum(table => table.all_open())

  for edit table in @tables {
    if table.party.take() is some(party) { @missed_requests += party.all_requested() }
  }
}

// Notes what has just come in front of each table and seat. Call it after each step of the belt.
pub fn Room.watch(edit self, belt: Belt) {
  claim every dish in Dish.all { @open_requests(dish) == (old self).open_requests(dish) }
  claim has_same_requests(old self, self)
  claim has_same_totals(old self, self)
  claim every i, table in old @tables { @tables[i].party?.lapses == table.party?.lapses }

  for edit table in @tables {
    has_new_plate = belt.on_offer_to(table.number, table.first_position()) is not none
    if has_new_plate and edit table.party is some(party) { party.pass_up() }
    for seat in table.first_seat..=table.last_seat() {
      edit view = @views[seat - 1]
      if belt.on_offer_to(table.number, layout.position_of_seat(seat)) is some(dish) {
        view.see(dish, belt.now)
      }

      if table.has_diner_in(seat) { view.sample(belt.now) }
    }
  }
}

// Counts each reservation that has lapsed since `then` against its party.
pub fn Room.note_lapses(edit self, belt: Belt, then: Time) {
  claim every dish in Dish.all { @open_requests(dish) == (old self).open_requests(dish) }
  claim has_same_requests(old self, self)
  claim has_same_totals(old self, self)
  claim every index, table in old @tables {
    every dish in Dish.all {
      @tables[index].lapses(dish) == table.lapses(dish) + belt.plates_lapsed(index + 1, dish, then)
    }
  }

  for done, place in belt.positions {
    invariant every index, table in old @tables {
      every dish in Dish.all {
        lapsed =
          belt.positions[..done].count(each => has_lapsed(each, index + 1, dish, then, belt.now))
        @tables[index].lapses(dish) == table.lapses(dish) + lapsed
      }
    }

    plate = place else continue
    number = plate.lapsed_since(then, belt.now) else continue
    edit party = @tables[number - 1].party else panic("a reserved plate has a party")
    party.note_lapse(plate.dish)
  }
}

fn Room.party_to_edit(edit self, number: Size) -> edit Party fails Refusal {
  edit party = @table_to_edit(number).party else fail Refusal.empty_table
  party
}

fn Room.table_to_edit(edit self, number: Size) -> edit Table fails Refusal {
  if not (1 <= number <= @tables.size) { fail Refusal.no_such_table }
  @tables[number - 1]
}

pub spec fn has_same_requests(before: Room, after: Room) -> Bool {
  after.tables.size == before.tables.size
    and every i, table in before.tables { after.tables[i].party?.requests == table.party?.requests }
}

pub spec fn has_same_totals(before: Room, after: Room) -> Bool {
  after.accounted_for() == before.accounted_for()
    and after.missed_requests == before.missed_requests
    and after.cancelled_requests == before.cancelled_requests
}
