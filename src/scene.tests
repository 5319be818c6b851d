// Helpers for tests that run the real main on a simulated network, disk and clock.
import server/scenarios { write_bytes }
import ./main
import ./model { Model, Report }

pub fn with_server(scenario: fn()) {
  scenarios.run(main.main, settings: ["--listen", "127.0.0.1:8090"], scenario)
}

// Sends a request on the named connection, which stays open. Returns the reply, which is empty if
// there wasn't one.
pub fn send_keeping_explanation(connection: Str, request: Str) -> Text {
  write_bytes(connection, "{request}\n", 10s).bytes().utf8_lossy().trim_end()
}

// The same, but a refusal is cut down to "ERR word", as the model's are.
pub fn send(connection: Str, request: Str) -> Text {
  reply = send_keeping_explanation(connection, request)
  if reply.starts_with("ERR") { reply.cut(':').0 } else { reply }
}

// All that the terminals can see of the day.
pub fn listings(connection: Str) -> List<Text> {
  ["BELT", "TABLES", "REPORT"].map(request => send(connection, request))
}

// Returns the model of a server that has been sent these reports.
pub fn set_up(reports: [Report]) -> Model {
  var model = Model {}
  for report in reports {
    reply = send("chef", report.line())
    expect reply == model.apply(report) and not reply.starts_with("ERR")
  }

  model
}

// Two days with every kind of report, each of which changes what the terminals can see.
pub const every_report: List<Report> = [
  :open([2, 1]),
  :arrive(1, 1),
  :arrive(2, 1),
  :order(1, :tuna, 2),
  :join(1, 1),
  :make(:tuna, [9, 8, 7]),
  :make_for(1, :tuna, [6, 5, 4]),
  :time(8),
  :pick_up(2, 1),
  :order(1, :tuna, 2),
  :make_for(1, :tuna, [1, 0]),
  :cancel(1, :tuna, 2),
  :discard(2),
  :leave(2),
  :time(1_800),
  :last_orders,
  :close,
  :open([3]),
]
