// One day's business, from opening to closing.
import server/store
import ./layout { TableSizes }

pub type Day { pub readonly sizes: TableSizes }

pub Day is store.Row

pub fn Day.new(sizes: TableSizes) -> Day { Day { sizes } }
