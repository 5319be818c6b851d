// What the real server keeps through a crash, a power loss or a failing disk.
import server/scenarios {
  close, DiskFault, kill, power_loss, set_disk_fault, start, wait, write_bytes,
}
import ./model { Report }
import ./scene { every_report, listings, send, set_up, with_server }

with scenarios

// --- What was confirmed is kept ---

test "an opening survives a power failure" {
  with_server(() => {
    expect send("before", "OPEN 2 4") == "OK tables 2 seats 6 positions 22 lap 88"
    power_loss()
    start([])
    expect send("after", "open 1") == "ERR already_open"
  })
}

test "reservations and waits survive a power failure" {
  with_server(() => {
    var model = set_up([
      :open([2, 2, 8]),
      :arrive(2, 2),
      :time(3),
      :order(2, :eel, 2),
      :time(5),
      :order(2, :eel, 1),
      :make_for(2, :eel, [9, 8]),
      :time(24),
      :pick_up(3, 1),
      :last_orders,
    ])
    power_loss()
    start([])
    expect listings("after") == model.listings()
    expect send("after", "NEXT") == "MAKE eel 9 FOR 2 # waited 19\nOK last_orders plates 1"

    // Plate 2 moves on from the table at 44.
    for time in [103, 104] {
      expect send("after", "TIME {time}") == model.apply(:time(time))
      expect listings("after") == model.listings()
    }

    expect send("after", "NEXT")
      == "MAKE eel 9 8 FOR 2 # waited 101\nWARN table 2 let 1 eel go by\nOK last_orders plates 2"
  })
}

test "a party's count of lapses survives a power failure" {
  with_server(() => {
    _ = set_up([
      :open([2, 40]),
      :arrive(1, 2),
      :order(1, :eel, 2),
      :last_orders,
      :make_for(1, :eel, [9, 8]),
      :time(84),
    ])
    power_loss()
    start([])
    expect send("after", "NEXT")
      == "MAKE eel 9 8 FOR 1 # waited 84\nWARN table 1 let 2 eel go by\nOK last_orders plates 2"
  })
}

test "a cancellation survives a power failure, and is neither filled nor missed" {
  with_server(() => {
    _ = set_up([
      :open([2, 2]),
      :arrive(1, 2),
      :order(1, :tuna, 1),
      :time(8),
      :order(1, :tuna, 2),
      :make(:tuna, [9]),
    ])
    expect send("chef", "CANCEL 1 tuna") == "OK requested 2"
    power_loss()
    start([])
    for request in ["TIME 12", "TAKE 1 1", "LEAVE 1"] {
      expect send("after", request).starts_with("OK")
    }

    expect send("after", "REPORT").contains("""
      MISSED requests 1
      CANCELLED requests 1
      SLOWEST table 1 filled 1 mean 12 longest 12

      """)
  })
}

// This runs many times, with a crash, a power loss or a failing disk at each write in turn.
test "whatever fails, a batch is saved whole or not at all, and a confirmed one is kept" {
  with_server(() => {
    _ = set_up([:open([1])])
    reply = simulate(() => send("chef", "MAKE tuna 9 8"))

    listing = send("reader", "BELT").lines().last() else panic("no reply")
    expect listing == "OK time 0 plates 2"
      or (listing == "OK time 0 plates 0" and not reply.starts_with("OK"))
  })
}

// Each report is tried with a crash, a power loss or a failing disk at each of its writes in turn.
test "whatever fails, any report is saved whole or not at all, and a confirmed one is kept" {
  set_time_limit(120s)
  index = each(0..every_report.size)
  with_server(() => {
    before = set_up(every_report[..index])
    var after = copy before
    confirmation = after.apply(every_report[index])
    expect after.listings() != before.listings()

    reply = simulate(() => send("writer", every_report[index].line()))
    seen = listings("reader")
    expect seen == after.listings() or (seen == before.listings() and reply != confirmation)
    expect reply == confirmation or reply == "ERR down" or reply == ""

    // The day goes on from what was seen, even after another failure.
    var model = if seen == after.listings() { after } else { before }
    next: Report = if model.phase is :closed { :open([5]) } else { :make(:eel, [3]) }
    expect send("reader", next.line()) == model.apply(next)
    power_loss()
    start([])
    expect listings("restarted") == model.listings()
  })
}

// --- A terminal can find out about a report that wasn't confirmed ---

test "a report that can't be saved isn't confirmed, and the lines after it aren't run" {
  with_server(() => {
    model = set_up([:open([2])])
    set_disk_fault(:full)
    reply = write_bytes("chef", "SEAT 1 2\nBELT\n", 10s)
    expect reply.bytes() == "ERR down: that may not have been saved\n" and reply.is_closed()
    expect listings("reader") == model.listings()
  })
}

test "if the reply with a new flag is lost, NEXT still finds the plate in the kitchen" {
  with_server(() => {
    _ = set_up([:open([5]), :make(:tuna, [9]), :time(1_900)])
    power_loss()
    start([])
    expect send("after", "NEXT").starts_with("FLAG 1 tuna at 0 expires 1800\n")
  })
}

// The terminal hangs up while the disk is still saving its report.
fn send_and_give_up(request: Str) {
  set_disk_fault(:slow(2s))
  expect write_bytes("impatient", "{request}\n", 200ms).bytes().is_empty()
  close("impatient")
}

test "if the reply to an order is lost on a slow disk, TABLES shows that it counted" {
  with_server(() => {
    _ = set_up([:open([1]), :arrive(1, 1)])
    send_and_give_up("ORDER 1 eel")
    expect send("after", "TABLES").ends_with("requests eel 1\nOK")
  })
}

test "if the reply with a new flag is lost on a slow disk, NEXT shows the flag" {
  with_server(() => {
    _ = set_up([:open([5]), :make(:tuna, [9])])
    send_and_give_up("TIME 1900")
    expect send("after", "NEXT").starts_with("FLAG 1 tuna at 0 expires 1800\n")
  })
}

// The terminal decides from this answer whether to repeat its report.
test "after a report that isn't confirmed, any query tells for good whether it counted" {
  set_time_limit(120s)
  index = each(0..every_report.size)
  query = each("BELT", "TABLES", "REPORT", "NEXT")
  fault = each<DiskFault>(:slow(2s), :error, :full)
  with_server(() => {
    _ = set_up(every_report[..index])
    set_disk_fault(fault)
    reply = write_bytes("impatient", "{every_report[index].line()}\n", 200ms)
    expect reply.bytes().is_empty() or reply.bytes().starts_with("ERR down")
    close("impatient")

    answer = send("at-once", query)
    set_disk_fault(:ok)
    wait(5s)
    expect send("later", query) == answer
    kill()
    start([])
    expect send("restarted", query) == answer
  })
}
