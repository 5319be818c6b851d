// These tests run the real main on a simulated network, disk and clock.
import random
import tasks
import server/scenarios {
  checkpoint, close, DiskFault, kill, power_loss, send_sigterm, set_disk_fault, start, wait,
  write_bytes,
}
import ./model { Model, Report }
import ./staff

with scenarios

fn with_server(scenario: fn()) {
  scenarios.run(main, settings: ["--listen", "127.0.0.1:8090"], scenario)
}

// Sends a request on the named connection, which stays open. Returns the reply, which is empty if
// there wasn't one.
fn send_keeping_explanation(connection: Str, request: Str) -> Text {
  write_bytes(connection, "{request}\n", 10s).bytes().utf8_lossy().trim_end()
}

// The same, but a refusal is cut down to "ERR word", as the model's are.
fn send(connection: Str, request: Str) -> Text {
  reply = send_keeping_explanation(connection, request)
  if reply.starts_with("ERR") { reply.cut(':').0 } else { reply }
}

// All that the terminals can see of the day.
fn listings(connection: Str) -> List<Text> {
  ["BELT", "TABLES", "REPORT"].map(request => send(connection, request))
}

fn Model.listings(self) -> List<Text> {
  if @sizes.is_empty() { return List.filled(3, Text("ERR not_open")) }
  [@belt_reply(), @tables_reply(), @report_reply()]
}

// Returns the model of a server that has been sent these reports.
fn set_up(reports: [Report]) -> Model {
  var model = Model {}
  for report in reports {
    reply = send("chef", report.line())
    expect reply == model.apply(report) and not reply.starts_with("ERR")
  }

  model
}

test "an opening survives a power failure" {
  with_server(() => {
    expect send("before", "OPEN 2 4") == "OK tables 2 seats 6 positions 22 lap 88"
    power_loss()
    start([])
    expect send("after", "open 1") == "ERR already_open"
  })
}

test "a bad argument or a blank line keeps the connection, and an unknown command closes it" {
  with_server(() => {
    reply = write_bytes("stranger", "OPEN 0\r\n\r\nHELLO\nOPEN 1\n", 1s)
    expect reply.bytes().utf8_lossy().lines().map(line => line.cut(':').0)
      == ["ERR usage", "ERR unknown"]
    expect reply.is_closed()
    expect send("chef", "OPEN 1").starts_with("OK")
  })
}

test "a refusal has its explanation" {
  with_server(() => {
    _ = set_up([:open([2])])
    expect send_keeping_explanation("chef", "TAKE 1 1") == "ERR empty_seat: nobody is in that seat"
    expect send_keeping_explanation("chef", "CLOSE")
      == "ERR too_early: call last orders before closing"
  })
}

test "a line with only a comment is ignored" {
  with_server(() => {
    expect send("chef", "# lunch\nOPEN 1") == "OK tables 1 seats 1 positions 12 lap 48"
  })
}

test "a comment needn't be UTF-8" {
  with_server(() => {
    _ = set_up([:open([1]), :arrive(1, 1)])
    unagi_in_shift_jis: List<u8> = [0x82, 0xa4, 0x82, 0xc8, 0x82, 0xac]
    reply = write_bytes("chef", concat(["ORDER 1 eel # ", unagi_in_shift_jis, "\n"]), 10s)
    expect reply.bytes() == "OK requested 1\n" and not reply.is_closed()
  })
}

test "a full-width space is a space, but a full-width letter or digit is refused" {
  with_server(() => {
    _ = set_up([:open([2])])
    reply = write_bytes("chef", "\u{3000}\n", 10s)
    expect reply.bytes().is_empty() and not reply.is_closed()
    expect send("chef", "SEAT\u{3000}1\u{3000}2\u{3000}") == "OK seats 1 to 2"
    expect send("chef", "NEXT\u{3000}") == send("chef", "NEXT")
    expect send("chef", "ORDER １ eel") == "ERR usage"
    expect send("chef", "ORDER 1 ｅel") == "ERR no_such_dish"
    expect send("chef", "ＮEXT") == "ERR unknown"
  })
}

type Comment = List<u8> where it.size <= 900

// Each report has the comment after it, and before it on a line of its own.
test "no comment changes a reply or the day, wherever it is" (comment: Comment) {
  set_time_limit(120s)
  ending = concat(["#", comment.replace("\n", " "), "\n"])
  space = each("", " \t")
  with_server(() => {
    var model = Model {}
    for report in every_report {
      reply = write_bytes("chef", concat([space, ending, report.line(), space, ending]), 10s)
      expect reply.bytes() == "{model.apply(report)}\n" and not reply.is_closed()
    }

    expect listings("chef") == model.listings()
  })
}

test "a line that's too long closes the connection" {
  with_server(() => {
    reply = write_bytes("chef", "OPEN{" 1".repeat(600)}\n", 1s)
    expect reply.bytes().starts_with("ERR too_long") and reply.is_closed()
  })
}

test "a line may have 1,024 bytes, and no more" {
  with_server(() => {
    expect send("chef", "OPEN 1 #".pad_end(1_024)).starts_with("OK")
    expect send("chef", "BELT #".pad_end(1_025)) == "ERR too_long"
  })
}

test "a terminal is cut off after 30 silent minutes" {
  with_server(() => {
    _ = set_up([:open([1])])
    wait(29m)
    expect send("chef", "BELT").starts_with("OK")
    wait(31m)
    expect write_bytes("chef", "", 1s).is_closed()
  })
}

test "a line that's left unfinished for 60 seconds closes the connection, and isn't run" {
  with_server(() => {
    _ = set_up([:open([2, 2])])
    expect not write_bytes("chef", "SEAT 1 2", 59s).is_closed()
    expect send("chef", "") == "OK seats 1 to 2"

    reply = write_bytes("chef", "SEAT 2 2", 61s)
    expect reply.bytes().is_empty() and reply.is_closed()
    expect send("after", "TABLES").ends_with("TABLE 2 seats 3 to 4 free\nOK")
  })
}

test "if the reply with a new flag is lost, NEXT still finds the plate in the kitchen" {
  with_server(() => {
    _ = set_up([:open([5]), :make(:tuna, [9]), :time(1_900)])
    power_loss()
    start([])
    expect send("after", "NEXT").starts_with("FLAG 1 tuna at 0 expires 1800\n")
  })
}

// The terminal hangs up while the disk is still saving its report.
fn send_and_give_up(request: Str) {
  set_disk_fault(:slow(2s))
  expect write_bytes("impatient", "{request}\n", 200ms).bytes().is_empty()
  close("impatient")
}

test "if the reply to an order is lost on a slow disk, TABLES shows that it counted" {
  with_server(() => {
    _ = set_up([:open([1]), :arrive(1, 1)])
    send_and_give_up("ORDER 1 eel")
    expect send("after", "TABLES").ends_with("requests eel 1\nOK")
  })
}

test "if the reply with a new flag is lost on a slow disk, NEXT shows the flag" {
  with_server(() => {
    _ = set_up([:open([5]), :make(:tuna, [9])])
    send_and_give_up("TIME 1900")
    expect send("after", "NEXT").starts_with("FLAG 1 tuna at 0 expires 1800\n")
  })
}

test "a shutdown doesn't wait for an idle terminal" {
  with_server(() => {
    _ = set_up([:open([1])])
    since = checkpoint()
    send_sigterm()
    expect since.exit_codes() == [0]
    expect checkpoint().at - since.at < 1000
  })
}

test "a batch that's refused partway puts nothing on the belt" {
  with_server(() => {
    _ = set_up([:open([1])])
    expect send("chef", "MAKE tuna 9 8 9") == "ERR occupied"
    expect send("chef", "BELT") == "OK time 0 plates 0"
  })
}

test "when two chefs fill the same gap at once, only one succeeds" {
  with_server(() => {
    _ = set_up([:open([1])])
    replies = simulate(only: [], () => tasks.map_index(2, i => send("chef-{i}", "MAKE tuna {i} 9")))
    expect replies.sorted() == ["ERR occupied", "OK plates 1 2"]
    expect send("chef", "BELT").ends_with("OK time 0 plates 2")
  })
}

// This runs many times, with a crash, a power loss or a failing disk at each write in turn.
test "whatever fails, a batch is saved whole or not at all, and a confirmed one is kept" {
  with_server(() => {
    _ = set_up([:open([1])])
    reply = simulate(() => send("chef", "MAKE tuna 9 8"))

    listing = send("reader", "BELT").lines().last() else panic("no reply")
    expect listing == "OK time 0 plates 2"
      or (listing == "OK time 0 plates 0" and not reply.starts_with("OK"))
  })
}

test "when a plate is reported taken and discarded at once, only one report counts" {
  with_server(() => {
    _ = set_up([:open([1]), :arrive(1, 1), :make(:tuna, [9]), :time(4)])
    replies =
      simulate(only: [], () => tasks.map(["TAKE 1 1", "DISCARD 1"], line => send(line, line)))
    expect replies.count(reply => reply.starts_with("OK")) == 1
    expect replies.count(reply => reply == "ERR no_such_plate") == 1
  })
}

test "when two tables report a plate late at once, it counts for only one" {
  with_server(() => {
    _ = set_up([:open([1, 1, 4]), :arrive(1, 1), :arrive(2, 1), :make(:eel, [9]), :time(40)])
    replies =
      simulate(only: [], () => tasks.map(["TAKE 1 1", "TAKE 2 1"], line => send(line, line)))
    expect replies.sorted() == ["ERR no_such_plate", "OK taken eel"]
    expect send("chef", "TABLES").count("eaten 1") == 1
  })
}

test "reservations and waits survive a power failure" {
  with_server(() => {
    var model = set_up([
      :open([2, 2, 8]),
      :arrive(2, 2),
      :time(3),
      :order(2, :eel, 2),
      :time(5),
      :order(2, :eel, 1),
      :make_for(2, :eel, [9, 8]),
      :time(24),
      :pick_up(3, 1),
      :last_orders,
    ])
    power_loss()
    start([])
    expect listings("after") == model.listings()
    expect send("after", "NEXT") == "MAKE eel 9 FOR 2 # waited 19\nOK last_orders plates 1"

    // Plate 2 moves on from the table at 44.
    for time in [103, 104] {
      expect send("after", "TIME {time}") == model.apply(:time(time))
      expect listings("after") == model.listings()
    }

    expect send("after", "NEXT")
      == "MAKE eel 9 8 FOR 2 # waited 101\nWARN table 2 let 1 eel go by\nOK last_orders plates 2"
  })
}

test "the count of plates that a table has let go by survives a power failure" {
  with_server(() => {
    _ = set_up([
      :open([2, 40]),
      :arrive(1, 2),
      :order(1, :eel, 2),
      :last_orders,
      :make_for(1, :eel, [9, 8]),
      :time(84),
    ])
    power_loss()
    start([])
    expect send("after", "NEXT")
      == "MAKE eel 9 8 FOR 1 # waited 84\nWARN table 1 let 2 eel go by\nOK last_orders plates 2"
  })
}

test "a cancellation survives a power failure, and is neither filled nor missed" {
  with_server(() => {
    _ = set_up([
      :open([2, 2]),
      :arrive(1, 2),
      :order(1, :tuna, 1),
      :time(8),
      :order(1, :tuna, 2),
      :make(:tuna, [9]),
    ])
    expect send("chef", "CANCEL 1 tuna") == "OK requested 2"
    power_loss()
    start([])
    for request in ["TIME 12", "TAKE 1 1", "LEAVE 1"] {
      expect send("after", request).starts_with("OK")
    }

    expect send("after", "REPORT").contains("""
      MISSED requests 1
      CANCELLED requests 1
      SLOWEST table 1 filled 1 mean 12 longest 12

      """)
  })
}

// Two days with every kind of report, each of which changes what the terminals can see.
const every_report: List<Report> = [
  :open([2, 1]),
  :arrive(1, 1),
  :arrive(2, 1),
  :order(1, :tuna, 2),
  :join(1, 1),
  :make(:tuna, [9, 8, 7]),
  :make_for(1, :tuna, [6, 5, 4]),
  :time(8),
  :pick_up(2, 1),
  :order(1, :tuna, 2),
  :make_for(1, :tuna, [1, 0]),
  :cancel(1, :tuna, 2),
  :discard(2),
  :leave(2),
  :time(1_800),
  :last_orders,
  :close,
  :open([3]),
]

// Each report is tried with a crash, a power loss or a failing disk at each of its writes in turn.
test "whatever fails, any report is saved whole or not at all, and a confirmed one is kept" {
  set_time_limit(120s)
  index = each(0..every_report.size)
  with_server(() => {
    before = set_up(every_report[..index])
    var after = copy before
    confirmation = after.apply(every_report[index])
    expect after.listings() != before.listings()

    reply = simulate(() => send("writer", every_report[index].line()))
    seen = listings("reader")
    expect seen == after.listings() or (seen == before.listings() and reply != confirmation)
    expect reply == confirmation or reply == "ERR down" or reply == ""

    // The day goes on from what was seen, even after another failure.
    var model = if seen == after.listings() { after } else { before }
    next: Report = if model.phase is :closed { :open([5]) } else { :make(:eel, [3]) }
    expect send("reader", next.line()) == model.apply(next)
    power_loss()
    start([])
    expect listings("restarted") == model.listings()
  })
}

// The terminal decides from this answer whether to repeat its report.
test "after a report that isn't confirmed, any query tells for good whether it counted" {
  set_time_limit(120s)
  index = each(0..every_report.size)
  query = each("BELT", "TABLES", "REPORT", "NEXT")
  fault = each<DiskFault>(:slow(2s), :error, :full)
  with_server(() => {
    _ = set_up(every_report[..index])
    set_disk_fault(fault)
    reply = write_bytes("impatient", "{every_report[index].line()}\n", 200ms)
    expect reply.bytes().is_empty() or reply.bytes().starts_with("ERR down")
    close("impatient")

    answer = send("at-once", query)
    set_disk_fault(:ok)
    wait(5s)
    expect send("later", query) == answer
    kill()
    start([])
    expect send("restarted", query) == answer
  })
}

test "a report that can't be saved isn't confirmed, and the lines after it aren't run" {
  with_server(() => {
    model = set_up([:open([2])])
    set_disk_fault(:full)
    reply = write_bytes("chef", "SEAT 1 2\nBELT\n", 10s)
    expect reply.bytes() == "ERR down: that may not have been saved\n" and reply.is_closed()
    expect listings("reader") == model.listings()
  })
}

// The other comparisons use terminal.tests, which undoes a refused report by itself.
test "the real server agrees with the plain model, through refusals and power failures" (
  seed: u64,
) {
  set_time_limit(120s)
  with_server(() => {
    var model = Model {}, rng = random.new(seed), restarts = 0
    for sizes in staff.rooms.first_items(2) {
      for index in 0..40 {
        report = staff.report_at(index, 40, sizes, model, edit rng)
        expect send("chef-{restarts}", report.line()) == model.apply(report)
        if rng.below(10) == 0 {
          power_loss()
          start([])
          restarts += 1
        }

        expect listings("reader-{restarts}") == model.listings()
      }
    }
  })
}

// Groups of reports whose order matters, once a plate is in front of table 1. It has two seats, and
// each group comes after the number of diners who are there.
const races: List<(Int, List<Report>)> = [
  (2, [:last_orders, :order(1, :eel, 1), :arrive(2, 1)]),
  (2, [:last_orders, :close, :open([4])]),
  (2, [:pick_up(1, 1), :pick_up(2, 1), :leave(1)]),
  (2, [:pick_up(1, 1), :time(24), :make(:eel, [9])]),
  (2, [:time(1_800), :time(1_800), :discard(2)]),
  (2, [:arrive(2, 1), :time(24), :pick_up(3, 1)]),
  (2, [:order(1, :tuna, 1), :make_for(1, :tuna, [5]), :pick_up(1, 1)]),
  (2, [:order(1, :eel, 1), :make_for(1, :eel, [5]), :make_for(1, :eel, [4])]),
  (2, [:order(1, :eel, 1), :make_for(1, :eel, [5]), :leave(1)]),
  (2, [:order(1, :eel, 3), :cancel(1, :eel, 2), :cancel(1, :eel, 2)]),
  (2, [:order(1, :tuna, 1), :cancel(1, :tuna, 1), :pick_up(1, 1)]),
  (2, [:order(1, :eel, 1), :cancel(1, :eel, 1), :make_for(1, :eel, [5])]),
  (2, [:order(1, :eel, 2), :cancel(1, :eel, 1), :leave(1)]),
  (2, [:time(20), :make(:eel, [11]), :make(:inari, [14])]),
  (1, [:join(1, 1), :join(1, 1), :pick_up(2, 1)]),
  (1, [:join(1, 1), :leave(1), :last_orders]),
]

test "reports from three terminals at once act as if they came one at a time" {
  (diners, reports) = each(races)
  with_server(() => {
    before = set_up([:open([2, 1]), :arrive(1, diners), :make(:tuna, [9, 8]), :time(8)])
    replies =
      simulate(only: [], () => tasks.map_index(3, i => send("terminal-{i}", reports[i].line())))
    seen = listings("reader")
    orders = [[0, 1, 2], [0, 2, 1], [1, 0, 2], [1, 2, 0], [2, 0, 1], [2, 1, 0]]
    expect orders.any(order => {
      var model = copy before
      order.all(i => model.apply(reports[i]) == replies[i]) and model.listings() == seen
    })
  })
}
