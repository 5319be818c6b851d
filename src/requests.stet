// One party's open requests for one dish, in a queue. A request's place in it is 0 for the oldest.
import server/store
import ./layout { Time }

// The plates that were ordered in one second. Requests are numbered from 0 as they're made, and
// these run from the end of the order before up to `end`.
data Order { at: Time, end: Size }

pub type Requests {
  pub readonly count: Size = 0,
  filled: Size = 0,  // which is also the number of the oldest open request
  orders: List<Order> = [],
}
  // The orders cover just the open requests.
  claim @filled + @count == (@orders.last()?.end else @filled)
  claim @orders.first() is none or @orders[0].end > @filled

  // The oldest is first.
  claim every i in 1..@orders.size {
    @orders[i - 1].at < @orders[i].at and @orders[i - 1].end < @orders[i].end
  }

pub Requests is store.Row

pub const no_requests: Requests = Requests {}

pub fn Requests.add(edit self, plates: Size, now: Time) {
  require @orders.last() is none or @orders[@orders.size - 1].at <= now
  claim @count == old @count + plates
  claim every place in 0..@count {
    @time_at(place) == if place < old @count { (old self).time_at(place) } else { now }
  }

  proof in_order(self, @orders.size)
  if plates == 0 { return }
  if @orders.last()?.at == now { _ = @orders.pop() }
  @count += plates
  @orders.push(Order { at: now, end: @filled + @count })
}

// Returns when the request that it fills was ordered, or none if there wasn't one.
pub fn Requests.fill_oldest(edit self) -> Time? {
  claim @count == max(old @count - 1, 0)
  claim every place in 0..@count { @time_at(place) == (old self).time_at(place + 1) }
  claim if result is some(time) { time == (old self).time_at(0) } else { old @count == 0 }

  oldest = try @orders.first()
  @count -= 1
  @filled += 1
  if oldest.end == @filled { _ = @orders.remove(0) }
  oldest.at
}

pub fn Requests.cancel_newest(edit self, plates: Size) {
  require plates <= @count
  claim @count == old @count - plates
  claim every place in 0..@count { @time_at(place) == (old self).time_at(place) }

  @count -= plates
  if @count == 0 { return @orders.clear() }
  end = @filled + @count
  last =
    @orders.find_where(order => order.end >= end) else panic("the orders cover every open request")
  @orders.truncate(last + 1)
  @orders[last].end = end
}

pub fn Requests.ordered_at(self, place: Size) -> Time {
  require place < @count
  claim result == @time_at(place)

  @orders.first_where(order => @filled + place < order.end)?.at
    else panic("the orders cover every open request")
}

// When the request at this place was ordered.
pub spec fn Requests.time_at(self, place: Int) -> Int {
  @orders.first_where(order => @filled + place < order.end)?.at else 0
}

pub proof fn oldest_is_first(requests: Requests) {
  claim every later in 0..requests.count {
    every earlier in 0..=later { requests.time_at(earlier) <= requests.time_at(later) }
  }
}

// The type's claim only compares neighbors, so that a saved day is quick to check.
proof fn in_order(requests: Requests, size: Size) {
  require size <= requests.orders.size

  orders = requests.orders
  claim every i in 0..size {
    every j in 0..i {
      orders[j].at < orders[i].at and orders[j].end < orders[i].end
    }
  }

  if size > 0 { in_order(requests, size - 1) }
}
