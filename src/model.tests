// A plain model of the restaurant, written from README.md and NOTES.md. It keeps every plate ever
// made and works out where each one is from the time. It shares no code with the server.

pub table Item | life: Int | cost: Int {
  salmon       | 1_800     | 60
  tuna         | 1_800     | 80
  yellowtail   | 1_800     | 70
  shrimp       | 2_400     | 45
  squid        | 1_800     | 40
  eel          | 2_700     | 90
  battera      | 3_000     | 50
  tamago       | 3_600     | 20
  inari        | 3_600     | 20
  cucumber     | 2_700     | 15
}

// What a terminal can report, rightly or not.
pub type Report =
  | open(sizes: List<Int>)
  | make(item: Item, positions: List<Int>)
  | make_for(table: Int, item: Item, positions: List<Int>)
  | discard(id: Int)
  | pick_up(seat: Int, id: Int)
  | arrive(table: Int, diners: Int)
  | join(table: Int, diners: Int)
  | leave(table: Int)
  | order(table: Int, item: Item, plates: Int)
  | cancel(table: Int, item: Item, plates: Int)
  | time(Int)
  | last_orders
  | close

pub fn Report.line(self) -> Text {
  match self {
    :open(sizes) => "OPEN {spaced(sizes)}"
    :make(item, positions) => "MAKE {item.name} {spaced(positions)}"
    :make_for(table, item, positions) => "MAKE {item.name} {spaced(positions)} FOR {table}"
    :discard(id) => "DISCARD {id}"
    :pick_up(seat, id) => "TAKE {seat} {id}"
    :arrive(table, diners) => "SEAT {table} {diners}"
    :join(table, diners) => "JOIN {table} {diners}"
    :leave(table) => "LEAVE {table}"
    :order(table, item, plates) => "ORDER {table} {item.name} {plates}"
    :cancel(table, item, plates) => "CANCEL {table} {item.name} {plates}"
    :time(time) => "TIME {time}"
    :last_orders => "LAST"
    :close => "CLOSE"
  }
}

fn spaced(numbers: [Int]) -> Text { numbers.map(number => "{number}").join(" ") }

pub type Fate = circling | taken | discarded

pub data Plate {
  id: Int,
  item: Item,
  made_at: Int,
  start: Int,
  fate: Fate = :circling,
  is_flagged: Bool = false,
  moved_on_at: Map<Int, Int> = Map(),  // when it last left each table
  reserved_for: Int? = none,
  seconds_past_its_table: Int? = none,
}

pub fn Plate.expires_at(self) -> Int { @made_at + @item.life }

// One plate that has been ordered.
pub data Request { table: Int, item: Item, at: Int }

pub data Party {
  table: Int,
  diners: Int,
  eaten: Int = 0,
  requests: List<Request> = [],  // in the order that they were made
  plates_ignored: Int = 0,
  lapses: List<Item> = [],  // one for each reserved plate that NEXT should warn of
}

pub fn Party.requested(self, item: Item) -> Int { @requests.count(each => each.item == item) }

fn Party.appetite(self) -> F64 {
  hunger = max(8 * @diners - @eaten, @diners)
  max(F64(hunger * (150 - @plates_ignored)) / 150.0, F64(@requests.size))
}

pub type Phase = opening | service | last_orders | closed

// Before the first day, it's closed and has no tables.
pub data Model {
  sizes: List<Int> = [],
  phase: Phase = :closed,
  now: Int = 0,
  plates: List<Plate> = [],
  parties: List<Party> = [],
  left_kitchen_at: Map<Int, Int> = Map(),    // when each slat last did
  sightings: Map<(Int, Item), Int> = Map(),  // when each dish last came to each position
  samples: Map<Int, List<Int>> = Map(),      // each seat's variety, at each step that it was in use
  waits: Map<Int, List<Int>> = Map(),        // each table's, for the requests that were filled
  missed: Int = 0,
  cancelled: Int = 0,
  left_at_closing: Int = 0,
}

pub fn Model.belt_size(self) -> Int { 10 + 2 * @sizes.sum() }

pub fn Model.first_seat(self, table: Int) -> Int { 1 + @sizes[..table - 1].sum() }

pub fn Model.seats_of(self, party: Party) -> List<Int> {
  List.filled_by(party.diners, i => @first_seat(party.table) + i)
}

// Returns 0 for a position in the kitchen.
pub fn Model.table_facing(self, position: Int) -> Int {
  var end = 10, table = 0
  while position >= end {
    end += 2 * @sizes[table]
    table += 1
  }

  table
}

pub fn Model.position(self, plate: Plate) -> Int {
  (plate.start + @now / 4 - plate.made_at / 4) % @belt_size()
}

// The belt is made of slats, each numbered by where it was at opening.
fn Model.slat_at(self, position: Int) -> Int { (position - @now / 4).floor_mod(@belt_size()) }

// The plates on the belt, in order from the kitchen's entrance.
pub fn Model.belt(self) -> List<Plate> {
  @plates.filter(plate => plate.fate is :circling).sorted_by(plate => @position(plate))
}

// Returns 0 for a gap.
pub fn Model.id_at(self, position: Int) -> Int {
  @plates.first_where(plate => plate.fate is :circling and @position(plate) == position)?.id else 0
}

data Refused { word: Text }

fn refuse_if(is_wrong: Bool, word: Str) {
  if is_wrong { fail Refused { word } }
}

// Returns the reply that the report should get.
pub fn Model.apply(edit self, report: Report) -> Text {
  var draft = copy self
  reply = draft.carry_out(report) catch refused { return "ERR {refused.word}" }
  for edit party in draft.parties {
    party.lapses = party.lapses.filter(item => party.requested(item) > 0)
  }

  self = draft
  reply
}

fn Model.carry_out(edit self, report: Report) -> Text {
  refuse_if(@phase is :closed and report is not :open(_), "not_open")
  match report {
    :open(sizes) => {
      refuse_if(@phase is not :closed, "already_open")
      self = Model { sizes, phase: :opening }
      "OK tables {sizes.size} seats {sizes.sum()} positions {@belt_size()} lap {4 * @belt_size()}"
    }
    :make(item, positions) => "OK plates {spaced(positions.map(position => @make(item, position)))}"
    :make_for(table, item, positions) => @make_for(table, item, positions)
    :discard(id) => {
      plate = @circling(id)
      @plates[id - 1].fate = :discarded
      "OK discarded {plate.item.name}"
    }
    :pick_up(seat, id) => @pick_up(seat, id)
    :arrive(table, diners) => {
      refuse_if(@phase is :last_orders, "last_orders")
      refuse_if(table < 1 or table > @sizes.size, "no_such_table")
      refuse_if(@parties.any(party => party.table == table), "table_in_use")
      refuse_if(diners > @sizes[table - 1], "too_many_diners")
      @parties.push(Party { table, diners })
      @phase = :service
      "OK seats {@first_seat(table)} to {@first_seat(table) + diners - 1}"
    }
    :join(table, diners) => {
      refuse_if(@phase is :last_orders, "last_orders")
      edit party = @parties[@find_party(table)]
      party.diners += diners
      party.plates_ignored = 0
      seated = party.diners
      refuse_if(seated > @sizes[table - 1], "too_many_diners")
      "OK seats {@first_seat(table)} to {@first_seat(table) + seated - 1}"
    }
    :leave(table) => {
      party = @parties.remove(@find_party(table))
      @missed += party.requests.size
      for edit plate in @plates {
        if plate.reserved_for == table { plate.reserved_for = none }
      }

      "OK eaten {party.eaten}"
    }
    :order(table, item, plates) => {
      refuse_if(@phase is :last_orders, "last_orders")
      edit party = @parties[@find_party(table)]
      party.requests.grow_by(plates, Request { table, item, at: @now })
      party.plates_ignored = 0
      "OK requested {party.requested(item)}"
    }
    :cancel(table, item, plates) => @cancel(table, item, plates)
    :time(time) => {
      refuse_if(time < @now, "past")
      @wait_until(time)
      "{@flag_lines()}OK time {@now}{if @now < time { " short of {time}" } else { "" }}"
    }
    :last_orders => {
      refuse_if(@phase is :last_orders, "last_orders")
      @phase = :last_orders
      "OK requests {@parties.sum(party => party.requests.size)}"
    }
    :close => @close()
  }
}

fn Model.close(edit self) -> Text {
  refuse_if(@phase is not :last_orders, "too_early")
  @missed += @parties.sum(party => party.requests.size)
  @parties = []
  @left_at_closing = @belt().size
  for plate in @belt() { @plates[plate.id - 1].fate = :discarded }
  @phase = :closed
  @report_reply()
}

fn Model.circling(self, id: Int) -> Plate {
  @belt().first_where(plate => plate.id == id) else fail Refused { word: "no_such_plate" }
}

fn Model.find_party(self, table: Int) -> Int {
  refuse_if(table < 1 or table > @sizes.size, "no_such_table")
  @parties.find_where(party => party.table == table) else fail Refused { word: "empty_table" }
}

fn Model.make(edit self, item: Item, position: Int) -> Int {
  refuse_if(position >= @belt_size(), "not_in_kitchen")
  var plate = Plate { id: @plates.size + 1, item, made_at: @now, start: position }
  if position >= 10 {
    plate.start = 10
    plate.made_at = @left_kitchen_at.get(@slat_at(position))
      else fail Refused { word: "not_in_kitchen" }
    refuse_if(@now - plate.made_at >= 60, "not_in_kitchen")
    for table in 1..@table_facing(position) {
      plate.moved_on_at[table] = plate.made_at + 8 * @sizes[..table].sum()
    }
  }

  refuse_if(@id_at(position) != 0, "occupied")
  @plates.push(plate)
  plate.id
}

fn Model.make_for(edit self, table: Int, item: Item, positions: [Int]) -> Text {
  refuse_if(table < 1 or table > @sizes.size, "no_such_table")
  ids = positions.map(position => @make(item, position))
  var warnings = ""
  for id in ids {
    if @reserved(table, item).size < @requested(table, item) {
      edit plate = @plates[id - 1]
      plate.reserved_for = table
      if plate.moved_on_at.get(table) is some(at) { plate.seconds_past_its_table = @now - at }
    } else {
      warnings.add("WARN plate {id} is not reserved\n")
    }
  }

  "{warnings}OK plates {spaced(ids)}"
}

// The numbers of the plates that are reserved for the table.
pub fn Model.reserved(self, table: Int, item: Item) -> List<Int> {
  @belt().filter(plate => plate.item == item and plate.reserved_for == table).map(plate => plate.id)
}

pub fn Model.requested(self, table: Int, item: Item) -> Int {
  @parties.first_where(party => party.table == table)?.requested(item) else 0
}

fn Model.cancel(edit self, table: Int, item: Item, plates: Int) -> Text {
  edit party = @parties[@find_party(table)]
  for _ in 0..plates {
    newest = party.requests.find_last_where(request => request.item == item)
      else fail Refused { word: "not_requested" }
    party.requests.remove(newest)
    @cancelled += 1
  }

  @release_surplus(table, item)
  "OK requested {@requested(table, item)}"
}

fn Model.release_surplus(edit self, table: Int, item: Item) {
  ids = @reserved(table, item).sorted()
  on_the_way = ids.filter(id => not @plates[id - 1].moved_on_at.has(table))
  gone_past = ids.filter(id => not on_the_way.has(id))
  for rank, id in on_the_way + gone_past {
    if rank >= @requested(table, item) { @plates[id - 1].reserved_for = none }
  }
}

fn Model.pick_up(edit self, seat: Int, id: Int) -> Text {
  index = @parties.find_where(party => @seats_of(party).has(seat))
    else fail Refused { word: "empty_seat" }
  plate = @circling(id)
  table = @parties[index].table
  has_just_left = plate.moved_on_at.get(table) is some(at) and @now - at < 60
  refuse_if(@table_facing(@position(plate)) != table and not has_just_left, "out_of_reach")
  @plates[id - 1].fate = :taken
  edit party = @parties[index]
  party.eaten += 1
  party.lapses.retain(item => item != plate.item)
  party.plates_ignored = 0
  if party.requests.find_where(request => request.item == plate.item) is some(oldest) {
    @waits.get_or_insert(table, []).push(@now - party.requests.remove(oldest).at)
  }

  @release_surplus(table, plate.item)
  var warnings = if @now >= plate.expires_at() { "WARN plate {id} had expired\n" } else { "" }
  if plate.reserved_for is some(owner) and owner != table {
    warnings.add("WARN plate {id} was for table {owner}\n")
  }

  "{warnings}OK taken {plate.item.name}"
}

fn Model.wait_until(edit self, time: Int) {
  while @now < time {
    @now += 1
    @age_reservations()
    if @now % 4 != 0 { continue }
    has_flagged = @flag_arriving_plate()
    @note_departures()
    @look_at_plates()
    if has_flagged { return }
  }
}

fn Model.age_reservations(edit self) {
  for index in 0..@plates.size {
    seconds = @plates[index].seconds_past_its_table else continue
    @plates[index].seconds_past_its_table = seconds + 1
    if seconds + 1 == 60 { @lapse(index + 1) }
  }
}

fn Model.lapse(edit self, id: Int) {
  edit plate = @plates[id - 1]
  table = plate.reserved_for.take() else return
  if plate.fate is not :circling { return }
  edit party =
    @parties.first_where(each => each.table == table) else panic("a reserved plate has a party")
  party.lapses.push(plate.item)
}

fn Model.note_departures(edit self) {
  @left_kitchen_at[@slat_at(10)] = @now
  for table in 1..=@sizes.size {
    id = @id_at((10 + 2 * @sizes[..table].sum()) % @belt_size())
    if id == 0 { continue }
    edit plate = @plates[id - 1]
    if plate.reserved_for == table and not plate.moved_on_at.has(table) {
      plate.seconds_past_its_table = 0
    }

    plate.moved_on_at[table] = @now
  }
}

fn Model.look_at_plates(edit self) {
  for plate in @belt() {
    if plate.is_flagged { continue }
    position = @position(plate)
    table = @table_facing(position)
    if plate.reserved_for is not none and plate.reserved_for != table { continue }
    @sightings[(position, plate.item)] = @now
    if table == @table_facing(position - 1) { continue }
    if edit @parties.first_where(party => party.table == table) is some(party) {
      party.plates_ignored += 1
    }
  }

  for seat in @parties.flat_map(party => @seats_of(party)) {
    dishes =
      Item.all.count(item => @sightings.get((8 + 2 * seat, item)) is some(at) and @now < at + 300)
    @samples.get_or_insert(seat, []).push(dishes)
  }
}

fn Model.flag_arriving_plate(edit self) -> Bool {
  plate = @plates.get(@id_at(0) - 1) else return false
  if plate.is_flagged or @now + 4 * @belt_size() <= plate.expires_at() { return false }
  @plates[plate.id - 1].is_flagged = true
  @lapse(plate.id)
  true
}

fn Model.describe(self, plate: Plate) -> Text {
  "{plate.id} {plate.item.name} at {@position(plate)} expires {plate.expires_at()}"
}

pub fn Model.flag_lines(self) -> Text {
  @belt().filter(plate => plate.is_flagged).map(plate => "FLAG {@describe(plate)}\n").join("")
}

pub fn Model.belt_reply(self) -> Text {
  lines = @belt().map(plate => {
    owner = plate.reserved_for.map(table => " for table {table}") else ""
    "PLATE {@describe(plate)}{if plate.is_flagged { " flagged" } else { "" }}{owner}\n"
  })

  "{lines.join("")}OK time {@now} plates {lines.size}"
}

pub fn Model.tables_reply(self) -> Text {
  var reply = ""
  for table in 1..=@sizes.size {
    party = @parties.first_where(party => party.table == table)
    reply.add("TABLE {table} seats {@first_seat(table)} to {@sizes[..table].sum()} ")
    reply.add("{party.map(each => each.describe()) else "free"}\n")
  }

  reply + "OK"
}

fn Party.describe(self) -> Text {
  var text = "diners {@diners} eaten {@eaten} appetite {@appetite().to_fixed(1)}"
  if not @requests.is_empty() { text.add(" requests") }
  for item in Item.all {
    if @requested(item) > 0 { text.add(" {item.name} {@requested(item)}") }
  }

  text
}

pub fn Model.report_reply(self) -> Text {
  var reply = ""
  for item in Item.all {
    plates = @plates.filter(plate => plate.item == item)
    if not plates.is_empty() { reply.add("DISH {item.name} {fates(plates)}\n") }
  }

  waste = @plates.filter(plate => plate.fate is :discarded)
  percent = (F64(100 * waste.size) / F64(max(@plates.size, 1))).to_fixed(1)
  yen = waste.sum(plate => plate.item.cost)
  reply.add("TOTAL {fates(@plates)} on_belt {@belt().size}\n")
  reply.add("WASTE percent {percent} yen {yen} left_at_closing {@left_at_closing}\n")
  reply.add("MISSED requests {@missed}\n")
  if @cancelled > 0 { reply.add("CANCELLED requests {@cancelled}\n") }
  reply + @slowest_lines() + @variety_lines() + "OK {@phase.name}"
}

// Ranks the tables that had a request filled, by taking out the worst one five times.
fn Model.slowest_lines(self) -> Text {
  var lines = "", tables = @waits.keys().sorted().reversed()
  for _ in 0..5 {
    table = tables.remove(tables.find_min_by(table => -@longest_wait(table)) else break)
    waits = @waits.get(table) else panic("it had a request filled")
    lines.add("SLOWEST table {table} filled {waits.size} mean {waits.sum() / waits.size} ")
    lines.add("longest {@longest_wait(table)}\n")
  }

  lines
}

fn Model.longest_wait(self, table: Int) -> Int {
  @waits.get(table)?.max() else panic("it had a request filled")
}

// Ranks the seats that were used, by taking out the worst one five times.
fn Model.variety_lines(self) -> Text {
  var lines = "", seats = @samples.keys().sorted().reversed()
  for _ in 0..5 {
    seat = seats.remove(seats.find_min_by(seat => @variety(seat)) else break)
    table = @table_facing(8 + 2 * seat)
    lines.add("LEAST_VARIETY seat {seat} table {table} dishes {@variety(seat).to_fixed(1)}\n")
  }

  lines
}

fn Model.variety(self, seat: Int) -> F64 {
  samples = @samples.get(seat) else panic("the seat was used")
  F64(samples.sum()) / F64(samples.size)
}

fn fates(plates: [Plate]) -> Text {
  taken = plates.count(plate => plate.fate is :taken)
  discarded = plates.count(plate => plate.fate is :discarded)
  "made {plates.size} taken {taken} discarded {discarded}"
}

// Follows an ordinary plate along the belt, until it meets a party or the lap ends.
fn Model.table_served_by(self, plate: Plate) -> Int? {
  if plate.reserved_for is some(table) { return table }
  for position in @position(plate)..@belt_size() {
    table = @table_facing(position)
    if @parties.any(party => party.table == table) { return table }
  }

  none
}

pub fn Model.gaps(self) -> List<Int> {
  [9, 8, 7, 6, 5, 4, 3, 2, 1, 0].filter(position => @id_at(position) == 0)
}

// The requests that no circling plate counts for, with the most urgent first.
fn Model.requests_with_no_plate(self) -> List<Request> {
  var waiting = @parties
    .flat_map(party => party.requests)
    .sorted_by(request => (request.at, request.table, Int(request.item)))
  for plate in @belt().filter(plate => not plate.is_flagged) {
    table = @table_served_by(plate) else continue
    oldest = waiting.find_where(request => request.table == table and request.item == plate.item)
    if oldest is some(at) { waiting.remove(at) }
  }

  waiting
}

// The requests that should get a gap now, with the most urgent first.
pub fn Model.requests_to_make(self) -> List<Request> {
  var chosen = List<Request>()
  for request in @requests_with_no_plate() {
    if chosen.count(each => each.item == request.item) < 3 { chosen.push(request) }
  }

  chosen.truncate(@gaps().size)
  chosen
}

pub fn Model.waiting_lines(self) -> Text {
  var left = @requests_with_no_plate()
  for request in @requests_to_make() {
    left.remove(left.find(request) else panic("it had no plate"))
  }

  left
    .sorted_by(request => (request.table, Int(request.item)))
    .chunks_by(request => (request.table, request.item))
    .map(same => "WAITING table {same[0].table} {same[0].item.name} {same.size}\n")
    .join("")
}

pub fn Model.warning_lines(self) -> Text {
  var lines = ""
  for party in @parties.sorted_by(party => party.table) {
    for item in Item.all {
      plates = party.lapses.count(each => each == item)
      if plates > 0 {
        lines.add("WARN table {party.table} let {plates} {item.name} go by\n")
      }
    }
  }

  lines
}

// The replies to BELT, TABLES and REPORT.
pub fn Model.listings(self) -> List<Text> {
  if @sizes.is_empty() { return List.filled(3, Text("ERR not_open")) }
  [@belt_reply(), @tables_reply(), @report_reply()]
}
