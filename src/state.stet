// What's saved, so that a restart in the middle of service forgets nothing.
import server/saved_state
import server/store
import ./day { Day }
import ./layout { TableSizes }
import ./refusal { Refusal }

// Every change writes the whole day. Its size depends on the seats and on the orders that are open.
pub type State { pub readonly day: Day? = none }

pub State is store.Tables

pub State is saved_state.Stored {
  // The rules are claims on the day's own types, so nothing is left to check here.
  fn rules(_before: State, _after: State, edit _tx: saved_state.Tx) {}
}

pub const database = saved_state.Database<State>.new()

pub fn State.new() -> State { State {} }

// This replaces the previous day, and its report.
pub fn State.open(edit self, sizes: TableSizes) {
  if @day is some(today) and today.phase is not :closed { fail Refusal.already_open }
  @day = Day(sizes)
}

// A day that has closed can still be read, but not changed.
pub fn State.today(self) -> read Day fails Refusal { @day else fail Refusal.not_open }

pub fn State.today_to_edit(edit self) -> edit Day fails Refusal {
  edit today = @day else fail Refusal.not_open
  if today.phase is :closed { fail Refusal.not_open }
  today
}
