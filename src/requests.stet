// One party's open requests for one dish, in a queue. A request's place in it is 0 for the oldest.
import server/store
import ./layout { Time }

// The plates that were ordered in one second. Requests are numbered from 0 as they're made, and
// these run from the end of the order before up to `end`.
data Order { at: Time, end: Size }

pub type Requests {
  pub readonly count: Size = 0,
  filled: Size = 0,  // which is also the number of the oldest open request
  orders: List<Order> = [],
}
  // The orders cover just the open requests.
  claim @filled + @count == (@orders.last()?.end else @filled)
  claim @orders.first() is none or @orders[0].end > @filled

  // The oldest is first.
  claim every i in 1..@orders.size {
    @orders[i - 1].at < @orders[i].at and @orders[i - 1].end < @orders[i].end
  }

pub Requests is store.Row

pub const no_requests: Requests = Requests {}

pub fn Requests.add(edit self, plates: Size, now: Time) {
  require @orders.last() is none or @orders[@orders.size - 1].at <= now
  claim @count == old @count + plates

  if plates == 0 { return }
  if @orders.last()?.at == now { _ = @orders.pop() }
  @count += plates
  @orders.push(Order { at: now, end: @filled + @count })
}

// Returns when the request that it fills was ordered, or none if there wasn't one.
pub fn Requests.fill_oldest(edit self) -> Time? {
  claim @count == max(old @count - 1, 0)

  oldest = try @orders.first()
  @count -= 1
  @filled += 1
  if oldest.end == @filled { _ = @orders.remove(0) }
  oldest.at
}

pub fn Requests.ordered_at(self, place: Size) -> Time {
  require place < @count

  @orders.first_where(order => @filled + place < order.end)?.at
    else panic("the orders cover every open request")
}
