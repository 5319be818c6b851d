// How the real server handles lines and connections.
import server/scenarios { checkpoint, send_sigterm, wait, write_bytes }
import ./model { Model }
import ./scene { every_report, listings, send, send_keeping_explanation, set_up, with_server }

with scenarios

test "a refusal has its explanation" {
  with_server(() => {
    _ = set_up([:open([2])])
    expect send_keeping_explanation("chef", "TAKE 1 1") == "ERR empty_seat: nobody is in that seat"
    expect send_keeping_explanation("chef", "CLOSE")
      == "ERR too_early: call last orders before closing"
  })
}

test "a bad argument or a blank line keeps the connection, and an unknown command closes it" {
  with_server(() => {
    reply = write_bytes("stranger", "OPEN 0\r\n\r\nHELLO\nOPEN 1\n", 1s)
    expect reply.bytes().utf8_lossy().lines().map(line => line.cut(':').0)
      == ["ERR usage", "ERR unknown"]
    expect reply.is_closed()
    expect send("chef", "OPEN 1").starts_with("OK")
  })
}

test "a line with only a comment is ignored" {
  with_server(() => {
    expect send("chef", "# lunch\nOPEN 1") == "OK tables 1 seats 1 positions 12 lap 48"
  })
}

test "a comment needn't be UTF-8" {
  with_server(() => {
    _ = set_up([:open([1]), :arrive(1, 1)])
    unagi_in_shift_jis: List<u8> = [0x82, 0xa4, 0x82, 0xc8, 0x82, 0xac]
    reply = write_bytes("chef", concat(["ORDER 1 eel # ", unagi_in_shift_jis, "\n"]), 10s)
    expect reply.bytes() == "OK requested 1\n" and not reply.is_closed()
  })
}

type Comment = List<u8> where it.size <= 900

// Each report has the comment after it, and before it on a line of its own.
test "no comment changes a reply or the day, wherever it is" (comment: Comment) {
  set_time_limit(120s)
  ending = concat(["#", comment.replace("\n", " "), "\n"])
  space = each("", " \t")
  with_server(() => {
    var model = Model {}
    for report in every_report {
      reply = write_bytes("chef", concat([space, ending, report.line(), space, ending]), 10s)
      expect reply.bytes() == "{model.apply(report)}\n" and not reply.is_closed()
    }

    expect listings("chef") == model.listings()
  })
}

test "a full-width space is a space, but a full-width letter or digit is refused" {
  with_server(() => {
    _ = set_up([:open([2])])
    reply = write_bytes("chef", "\u{3000}\n", 10s)
    expect reply.bytes().is_empty() and not reply.is_closed()
    expect send("chef", "SEAT\u{3000}1\u{3000}2\u{3000}") == "OK seats 1 to 2"
    expect send("chef", "NEXT\u{3000}") == send("chef", "NEXT")
    expect send("chef", "ORDER １ eel") == "ERR usage"
    expect send("chef", "ORDER 1 ｅel") == "ERR no_such_dish"
    expect send("chef", "ＮEXT") == "ERR unknown"
  })
}

test "a line that's too long closes the connection" {
  with_server(() => {
    reply = write_bytes("chef", "OPEN{" 1".repeat(600)}\n", 1s)
    expect reply.bytes().starts_with("ERR too_long") and reply.is_closed()
  })
}

test "a line may have 1,024 bytes, and no more" {
  with_server(() => {
    expect send("chef", "OPEN 1 #".pad_end(1_024)).starts_with("OK")
    expect send("chef", "BELT #".pad_end(1_025)) == "ERR too_long"
  })
}

test "a line that's left unfinished for 60 seconds closes the connection, and isn't run" {
  with_server(() => {
    _ = set_up([:open([2, 2])])
    expect not write_bytes("chef", "SEAT 1 2", 59s).is_closed()
    expect send("chef", "") == "OK seats 1 to 2"

    reply = write_bytes("chef", "SEAT 2 2", 61s)
    expect reply.bytes().is_empty() and reply.is_closed()
    expect send("after", "TABLES").ends_with("TABLE 2 seats 3 to 4 free\nOK")
  })
}

test "a terminal is cut off after 30 silent minutes" {
  with_server(() => {
    _ = set_up([:open([1])])
    wait(29m)
    expect send("chef", "BELT").starts_with("OK")
    wait(31m)
    expect write_bytes("chef", "", 1s).is_closed()
  })
}

test "a shutdown doesn't wait for an idle terminal" {
  with_server(() => {
    _ = set_up([:open([1])])
    since = checkpoint()
    send_sigterm()
    expect since.exit_codes() == [0]
    expect checkpoint().at - since.at < 1000
  })
}
