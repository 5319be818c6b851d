// The tables, and who is at them. Tables and seats are numbered from 1, in the belt's direction.
import server/store
import ./layout { SeatCount, TableSizes }
import ./party { Party }
import ./refusal { Refusal }

pub data Table { number: Size, first_seat: SeatCount, seats: SeatCount, party: Party? = none }

// Diners sit from the table's first seat on.
pub fn Table.has_diner_in(self, seat: Int) -> Bool {
  @party is some(party) and @first_seat <= seat < @first_seat + party.diners
}

pub fn Table.first_position(self) -> Int { layout.position_of_seat(@first_seat) }

// Diners pass plates to each other, so each can get any plate in front of the table.
pub fn Table.can_reach(self, position: Int) -> Bool {
  @first_position() <= position < layout.position_of_seat(@first_seat + @seats)
}

pub type Room { pub readonly tables: List<Table> }

pub Room is store.Row

pub fn Room.new(sizes: TableSizes) -> Room {
  var tables = List<Table>()
  for index, seats in sizes {
    tables.push(Table { number: index + 1, first_seat: sizes[..index].sum() + 1, seats })
  }

  Room { tables }
}

pub fn Room.table_with_diner_in(self, seat: Int) -> Table fails Refusal {
  @tables.first_where(table => table.has_diner_in(seat)) else fail Refusal.empty_seat
}

pub fn Room.seat(edit self, number: Size, diners: SeatCount) fails Refusal {
  edit table = @table_to_edit(number)
  if table.party is not none { fail Refusal.table_in_use }
  if diners > table.seats { fail Refusal.too_many_diners }
  table.party = Party { diners }
}

// The party's open requests go with it.
pub fn Room.leave(edit self, number: Size) -> Party fails Refusal {
  @table_to_edit(number).party.take() else fail Refusal.empty_table
}

pub fn Room.party_to_edit(edit self, number: Size) -> edit Party fails Refusal {
  edit party = @table_to_edit(number).party else fail Refusal.empty_table
  party
}

fn Room.table_to_edit(edit self, number: Size) -> edit Table fails Refusal {
  if not (1 <= number <= @tables.size) { fail Refusal.no_such_table }
  @tables[number - 1]
}
