// What the real server does when several terminals report at once.
import tasks
import server/scenarios
import ./model { Report }
import ./scene { listings, send, set_up, with_server }

with scenarios

test "when two chefs fill the same gap at once, only one succeeds" {
  with_server(() => {
    _ = set_up([:open([1])])
    replies = simulate(only: [], () => tasks.map_index(2, i => send("chef-{i}", "MAKE tuna {i} 9")))
    expect replies.sorted() == ["ERR occupied", "OK plates 1 2"]
    expect send("chef", "BELT").ends_with("OK time 0 plates 2")
  })
}

test "when a plate is reported taken and discarded at once, only one report counts" {
  with_server(() => {
    _ = set_up([:open([1]), :arrive(1, 1), :make(:tuna, [9]), :time(4)])
    replies =
      simulate(only: [], () => tasks.map(["TAKE 1 1", "DISCARD 1"], line => send(line, line)))
    expect replies.count(reply => reply.starts_with("OK")) == 1
    expect replies.count(reply => reply == "ERR no_such_plate") == 1
  })
}

test "when two tables report a plate late at once, it counts for only one" {
  with_server(() => {
    _ = set_up([:open([1, 1, 4]), :arrive(1, 1), :arrive(2, 1), :make(:eel, [9]), :time(40)])
    replies =
      simulate(only: [], () => tasks.map(["TAKE 1 1", "TAKE 2 1"], line => send(line, line)))
    expect replies.sorted() == ["ERR no_such_plate", "OK taken eel"]
    expect send("chef", "TABLES").count("eaten 1") == 1
  })
}

// Groups of reports whose order matters, once a plate is in front of table 1. It has two seats, and
// each group comes after the number of diners who are there.
const races: List<(Int, List<Report>)> = [
  (2, [:last_orders, :order(1, :eel, 1), :arrive(2, 1)]),
  (2, [:last_orders, :close, :open([4])]),
  (2, [:pick_up(1, 1), :pick_up(2, 1), :leave(1)]),
  (2, [:pick_up(1, 1), :time(24), :make(:eel, [9])]),
  (2, [:time(1_800), :time(1_800), :discard(2)]),
  (2, [:arrive(2, 1), :time(24), :pick_up(3, 1)]),
  (2, [:order(1, :tuna, 1), :make_for(1, :tuna, [5]), :pick_up(1, 1)]),
  (2, [:order(1, :eel, 1), :make_for(1, :eel, [5]), :make_for(1, :eel, [4])]),
  (2, [:order(1, :eel, 1), :make_for(1, :eel, [5]), :leave(1)]),
  (2, [:order(1, :eel, 3), :cancel(1, :eel, 2), :cancel(1, :eel, 2)]),
  (2, [:order(1, :tuna, 1), :cancel(1, :tuna, 1), :pick_up(1, 1)]),
  (2, [:order(1, :eel, 1), :cancel(1, :eel, 1), :make_for(1, :eel, [5])]),
  (2, [:order(1, :eel, 2), :cancel(1, :eel, 1), :leave(1)]),
  (2, [:time(20), :make(:eel, [11]), :make(:inari, [14])]),
  (1, [:join(1, 1), :join(1, 1), :pick_up(2, 1)]),
  (1, [:join(1, 1), :leave(1), :last_orders]),
]

test "reports from three terminals at once act as if they came one at a time" {
  (diners, reports) = each(races)
  with_server(() => {
    before = set_up([:open([2, 1]), :arrive(1, diners), :make(:tuna, [9, 8]), :time(8)])
    replies =
      simulate(only: [], () => tasks.map_index(3, i => send("terminal-{i}", reports[i].line())))
    seen = listings("reader")
    orders = [[0, 1, 2], [0, 2, 1], [1, 0, 2], [1, 2, 0], [2, 0, 1], [2, 1, 0]]
    expect orders.any(order => {
      var model = copy before
      order.all(i => model.apply(reports[i]) == replies[i]) and model.listings() == seen
    })
  })
}
