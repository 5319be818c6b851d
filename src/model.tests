// A plain model of the restaurant, written from README.md and NOTES.md. It keeps every plate ever
// made and works out where each one is from the time. It shares no code with the server.

pub table Item | life: Int {
  salmon       | 1_800
  tuna         | 1_800
  yellowtail   | 1_800
  shrimp       | 2_400
  squid        | 1_800
  eel          | 2_700
  battera      | 3_000
  tamago       | 3_600
  inari        | 3_600
  cucumber     | 2_700
}

// What a terminal can report, rightly or not.
pub type Report =
  | make(item: Item, positions: List<Int>)
  | discard(id: Int)
  | pick_up(seat: Int, id: Int)
  | arrive(table: Int, diners: Int)
  | leave(table: Int)
  | order(table: Int, item: Item, plates: Int)
  | time(Int)
  | last_orders

pub fn Report.line(self) -> Text {
  match self {
    :make(item, positions) => "MAKE {item.name} {spaced(positions)}"
    :discard(id) => "DISCARD {id}"
    :pick_up(seat, id) => "TAKE {seat} {id}"
    :arrive(table, diners) => "SEAT {table} {diners}"
    :leave(table) => "LEAVE {table}"
    :order(table, item, plates) => "ORDER {table} {item.name} {plates}"
    :time(time) => "TIME {time}"
    :last_orders => "LAST"
  }
}

pub fn spaced(numbers: [Int]) -> Text { numbers.map(number => "{number}").join(" ") }

pub type Fate = circling | taken | discarded

pub data Plate {
  id: Int,
  item: Item,
  made_at: Int,
  start: Int,
  fate: Fate = :circling,
  is_flagged: Bool = false,
}

pub fn Plate.expires_at(self) -> Int { @made_at + @item.life }

pub data Party { table: Int, diners: Int, eaten: Int = 0, requests: List<Item> = [] }

pub data Model {
  sizes: List<Int>,
  now: Int = 0,
  plates: List<Plate> = [],
  parties: List<Party> = [],
  has_last_orders: Bool = false,
}

pub fn Model.belt_size(self) -> Int { 10 + 2 * @sizes.sum() }

pub fn Model.first_seat(self, table: Int) -> Int { 1 + @sizes[..table - 1].sum() }

pub fn Model.seats_of(self, party: Party) -> List<Int> {
  List.filled_by(party.diners, i => @first_seat(party.table) + i)
}

// Returns 0 for a position in the kitchen.
pub fn Model.table_facing(self, position: Int) -> Int {
  var end = 10, table = 0
  while position >= end {
    end += 2 * @sizes[table]
    table += 1
  }

  table
}

pub fn Model.position(self, plate: Plate) -> Int {
  (plate.start + @now / 4 - plate.made_at / 4) % @belt_size()
}

// The plates on the belt, in order from the kitchen's entrance.
pub fn Model.belt(self) -> List<Plate> {
  @plates.filter(plate => plate.fate is :circling).sorted_by(plate => @position(plate))
}

// Returns 0 for a gap.
pub fn Model.id_at(self, position: Int) -> Int {
  @plates.first_where(plate => plate.fate is :circling and @position(plate) == position)?.id else 0
}

data Refused { word: Text }

fn refuse_if(is_wrong: Bool, word: Str) {
  if is_wrong { fail Refused { word } }
}

// Returns the reply that the report should get.
pub fn Model.apply(edit self, report: Report) -> Text {
  var draft = copy self
  reply = draft.carry_out(report) catch refused { return "ERR {refused.word}" }
  self = draft
  reply
}

fn Model.carry_out(edit self, report: Report) -> Text {
  match report {
    :make(item, positions) => "OK plates {spaced(positions.map(position => @make(item, position)))}"
    :discard(id) => {
      plate = @circling(id)
      @plates[id - 1].fate = :discarded
      "OK discarded {plate.item.name}"
    }
    :pick_up(seat, id) => @pick_up(seat, id)
    :arrive(table, diners) => {
      refuse_if(@has_last_orders, "last_orders")
      refuse_if(table < 1 or table > @sizes.size, "no_such_table")
      refuse_if(@parties.any(party => party.table == table), "table_in_use")
      refuse_if(diners > @sizes[table - 1], "too_many_diners")
      @parties.push(Party { table, diners })
      "OK seats {@first_seat(table)} to {@first_seat(table) + diners - 1}"
    }
    :leave(table) => "OK eaten {@parties.remove(@find_party(table)).eaten}"
    :order(table, item, plates) => {
      refuse_if(@has_last_orders, "last_orders")
      edit party = @parties[@find_party(table)]
      party.requests.grow_by(plates, item)
      "OK requested {party.requests.count(each => each == item)}"
    }
    :time(time) => {
      refuse_if(time < @now, "past")
      @wait_until(time)
      "{@flag_lines()}OK time {@now}{if @now < time { " short of {time}" } else { "" }}"
    }
    :last_orders => {
      refuse_if(@has_last_orders, "last_orders")
      @has_last_orders = true
      "OK requests {@parties.sum(party => party.requests.size)}"
    }
  }
}

fn Model.circling(self, id: Int) -> Plate {
  @belt().first_where(plate => plate.id == id) else fail Refused { word: "no_such_plate" }
}

fn Model.find_party(self, table: Int) -> Int {
  refuse_if(table < 1 or table > @sizes.size, "no_such_table")
  @parties.find_where(party => party.table == table) else fail Refused { word: "empty_table" }
}

fn Model.make(edit self, item: Item, position: Int) -> Int {
  refuse_if(position >= 10, "not_in_kitchen")
  refuse_if(@id_at(position) != 0, "occupied")
  @plates.push(Plate { id: @plates.size + 1, item, made_at: @now, start: position })
  @plates.size
}

fn Model.pick_up(edit self, seat: Int, id: Int) -> Text {
  index = @parties.find_where(party => @seats_of(party).has(seat))
    else fail Refused { word: "empty_seat" }
  plate = @circling(id)
  refuse_if(@table_facing(@position(plate)) != @parties[index].table, "out_of_reach")
  @plates[id - 1].fate = :taken
  edit party = @parties[index]
  party.eaten += 1
  if party.requests.find(plate.item) is some(at) { party.requests.remove(at) }
  warning = if @now >= plate.expires_at() { "WARN plate {id} had expired\n" } else { "" }
  "{warning}OK taken {plate.item.name}"
}

fn Model.wait_until(edit self, time: Int) {
  while @now < time {
    @now += 1
    if @now % 4 == 0 and @flag_arriving_plate() { return }
  }
}

fn Model.flag_arriving_plate(edit self) -> Bool {
  plate = @plates.get(@id_at(0) - 1) else return false
  if plate.is_flagged or @now + 4 * @belt_size() <= plate.expires_at() { return false }
  @plates[plate.id - 1].is_flagged = true
  true
}

fn Model.describe(self, plate: Plate) -> Text {
  "{plate.id} {plate.item.name} at {@position(plate)} expires {plate.expires_at()}"
}

pub fn Model.flag_lines(self) -> Text {
  @belt().filter(plate => plate.is_flagged).map(plate => "FLAG {@describe(plate)}\n").join("")
}

pub fn Model.belt_reply(self) -> Text {
  lines = @belt().map(plate => {
    "PLATE {@describe(plate)}{if plate.is_flagged { " flagged" } else { "" }}\n"
  })

  "{lines.join("")}OK time {@now} plates {lines.size}"
}

pub fn Model.total_line(self) -> Text {
  on_belt = @plates.count(plate => plate.fate is :circling)
  "TOTAL {fates(@plates)} on_belt {on_belt}\n"
}

fn fates(plates: [Plate]) -> Text {
  taken = plates.count(plate => plate.fate is :taken)
  discarded = plates.count(plate => plate.fate is :discarded)
  "made {plates.size} taken {taken} discarded {discarded}"
}
