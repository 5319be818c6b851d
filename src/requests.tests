type Plates = Int where 1 <= it <= 4
type Pause = Int where 0 <= it <= 9
type Step = order(Plates) | fill | cancel(Plates) | pause(Pause)
type Steps = List<Step> where it.size <= 60

test "requests keep their times, as in a plain list with one for each plate" (steps: Steps) {
  var requests = no_requests, times = List<Int>(), now = 0
  for step in steps {
    match step {
      :order(plates) => {
        requests.add(plates, now)
        times.grow_by(plates, now)
      }
      :fill => {
        expect requests.fill_oldest().map(at => Int(at)) == times.first()
        if not times.is_empty() { _ = times.remove(0) }
      }
      :cancel(plates) => {
        if plates > times.size { continue }
        requests.cancel_newest(plates)
        times.truncate(times.size - plates)
      }
      :pause(seconds) => now += seconds
    }

    expect List.filled_by(requests.count, place => Int(requests.ordered_at(place))) == times
  }
}

// The whole day is written at each report, so this mustn't grow with the plates.
test "the orders of one second are kept as one" {
  var requests = no_requests
  for _ in 0..50 { requests.add(1_000, 7) }
  expect requests.count == 50_000 and requests.orders.size == 1
}
