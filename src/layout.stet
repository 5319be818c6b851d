// The shape of the restaurant. The belt is a loop of positions, numbered from 0 at the kitchen's
// entrance. It runs through the kitchen, and then past each seat in turn.

pub const kitchen_size = 10  // in positions
pub const positions_per_seat = 2
pub const step_seconds = 4  // The belt moves one position in this time.

// A lap of the longest belt has to be shorter than the life of any dish.
pub const max_seats = 200

pub type SeatCount = Int where 1 <= it <= max_seats

// The seats at each table, beginning with the one that has first pick.
pub type TableSizes = List<SeatCount> where 1 <= it.sum() <= max_seats

pub fn belt_size(seats: SeatCount) -> Int { kitchen_size + seats * positions_per_seat }

// The first of the positions that are in front of a seat.
pub fn position_of_seat(seat: Int) -> Int { kitchen_size + (seat - 1) * positions_per_seat }

pub const max_time = 24 * 60 * 60

// A time of day, in seconds since opening.
pub type Time = Int where 0 <= it <= max_time
