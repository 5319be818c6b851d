// Handles one connection. A report is confirmed only once it's on disk.
import error
import net
import server/listener
import server/rules
import ./commands
import ./protocol
import ./queries
import ./refusal { Refusal }
import ./state { database }

const max_line_size = 1_024

pub const options: listener.Options = listener.Options {
  idle_timeout: 30m,
  request_read_timeout: 1m,
  shutdown_timeout: 4s,
}

pub fn handle_connection(edit connection: listener.Connection) {
  // Each reply is sent, whole and as it is.
  claim after respond(_) returned _ { listener.Connection.send called }
  claim before listener.Connection.send(_, bytes) {
    if last respond(_) returned reply { bytes == "{reply}\n" }
  }

  loop {
    connection.mark_idle()  // A shutdown doesn't wait for a connection that is between requests.
    line = connection.read_line(max_line_size)
    if protocol.is_blank(line) { continue }
    reply = respond(line) catch e {
      match e {
        // The client may be speaking another protocol, so its later lines mustn't run as commands.
        Refusal(:unknown) => return connection.send("{Refusal.unknown.reply()}\n")
        Refusal(reason) => reason.reply()
        // Later lines may depend on this one, so they aren't run either.
        error.Error(failure) => {
          Log.line("can't save a report: {failure}")
          return connection.send("ERR down: that may not have been saved\n")
        }
      }
    }

    connection.send("{reply}\n")
  }
}

fn respond(line: [u8]) -> Text {
  // No line of a reply is left out.
  claim if succeeds {
    (any queries.run(_, _) returned lines { result == lines.join("\n") })
      or (any commands.run(_, _) returned lines { result == lines.join("\n") })
  }

  lines = match protocol.parse(line) {
    :query(query) => {
      wait_for_earlier_reports()
      queries.run(database.state(), query)
    }
    :command(command) =>
      database.change(rules.no_caller(), (state, _) => commands.run(edit state, command))
  }

  lines.join("\n")
}

// A terminal that lost a reply asks whether its report counted, and that may still be being saved.
// A change that edits nothing returns once those before it are on disk. It fails if they couldn't
// be saved, and then the day is as it was last saved, which can still be read.
fn wait_for_earlier_reports() {
  database.change(rules.no_caller(), (_, _) => {}) catch _ {}
}

pub fn send_goodbye(socket: net.Conn, reason: listener.EndReason) {
  match reason {
    :full => _ = Net.write(socket, "ERR busy: there are too many connections\n")
    :too_long => _ = Net.write(socket, "ERR too_long: that line is too long\n")
    :draining | :idle | :stopped(_) | :closed | :aborted => {}
  }
}
