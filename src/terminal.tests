// A stand-in for the server, for tests that need no network or disk.
import ./commands
import ./protocol
import ./queries
import ./state { State }

pub data Terminal { state: State = State.new() }

// Starts with these requests, all of which have to be accepted.
pub fn Terminal.after(requests: [Str]) -> Terminal {
  var terminal = Terminal {}
  for request in requests { terminal.run(request) }
  terminal
}

pub fn Terminal.run(edit self, request: Str) {
  reply = @send(request)
  if reply.starts_with("ERR") { panic("{request} got {reply}") }
}

// Returns the reply. A refusal has no explanation here.
pub fn Terminal.send(edit self, request: Str) -> Text {
  var draft = copy @state
  lines = {
    match protocol.parse(request) {
      :query(query) => queries.run(draft, query)
      :command(command) => commands.run(edit draft, command)
    }
  } catch reason {
    return "ERR {reason.name}"
  }

  @state = draft
  lines.join("\n")
}
