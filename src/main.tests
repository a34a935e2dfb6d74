// These tests run the real main on a simulated network and clock.
import unix
import server/scenarios { close, wait, write_bytes }

const idle_status = "STATUS clock=T live=- turn=- pending=0 encoders=0\n"

fn with_relay(scenario: fn()) {
  scenarios.run(main, settings: ["--listen", "127.0.0.1:8090"], scenario)
}

// Sends text on the named connection, and returns what comes back. That takes about 100 ms.
fn send(client: Str, text: Str) -> Text { write_bytes(client, text, 100ms).bytes().utf8_lossy() }

// Replaces each number of two or more digits, which here is always a time, with `T`.
fn without_times(text: Str) -> Text {
  var masked = ""
  for run in text.char_list().chunks_by(c => c.is_digit()) {
    masked.add(if run.size >= 2 and run[0].is_digit() { "T" } else { Text.from_chars(run) })
  }

  masked
}

fn talk(client: Str, text: Str) -> Text { without_times(send(client, text)) }

// The relay has been up for long enough that `without_times` recognizes every time.
fn with_running_relay(scenario: fn()) {
  with_relay(() => {
    wait(1s)
    scenario()
  })
}

test "an operator is welcomed, and can ask for the status" with scenarios {
  with_running_relay(() => {
    expect talk("op", "OPERATOR\r\n") == "WELCOME T\nLIVE -\n"
    expect talk("op", "\nSTA") == ""
    expect talk("op", "TUS\n") == idle_status
  })
}

test "a client that doesn't begin with a greeting is turned away" with scenarios {
  with_relay(() => {
    reply = write_bytes("browser", "POST / HTTP/1.1\r\n\r\nOPERATOR\nSTATUS\n", 1s)
    expect reply.bytes() == "ERROR bad_greeting\n"
    expect reply.is_closed()
  })
}

test "a writer whose name has a blank is turned away, and one with an accent isn't" with scenarios {
  with_running_relay(() => {
    name = each("\u{3000}", "-\u{200b}", "ann\u{2003}turn=bob")
    reply = write_bytes("hidden", "WRITER {name}\n", 1s)
    expect reply.bytes() == "ERROR bad_greeting\n"
    expect reply.is_closed()
    expect talk("zoe", "WRITER Zoe\u{308}\n") == "WELCOME T\nLIVE -\n"
  })
}

test "after a first line that's too long, the rest is ignored" with scenarios {
  with_relay(() => {
    too_long = "x".repeat(1024) + "\n"
    reply = write_bytes("noise", "{too_long}{too_long}WRITER eve\nTAKEOVER\n", 1s)
    expect reply.bytes() == "ERROR line_too_long\n"
    expect reply.is_closed()
    expect talk("op", "OPERATOR\n") == "WELCOME T\nLIVE -\n"
  })
}

test "a client has ten seconds to greet the relay, and can then stay silent" with scenarios {
  with_running_relay(() => {
    _ = send("op", "OPERATOR\n")
    _ = send("slow", "OPER")
    wait(9s)
    expect send("slow", "AT") == ""
    reply = write_bytes("slow", "", 2s)
    expect reply.bytes() == "ERROR bad_greeting\n"
    expect reply.is_closed()

    wait(8h)
    expect talk("op", "STATUS\n") == idle_status
  })
}

test "an encoder that stops reading is dropped, and doesn't delay another" with scenarios {
  with_running_relay(() => {
    _ = send("stuck", "ENCODER\n")
    _ = send("encoder", "ENCODER\n")
    _ = send("ann", "WRITER ann\nTAKEOVER\n")

    // The replies to these fill its socket, as hours of cues would.
    _ = write_bytes("stuck", "STATUS\n".repeat(4000), 0s)
    expect send("ann", "CUE 3000 Still here.\n") == "OK\n"
    wait(2s)
    expect send("encoder", "") == "CUE 3000 4000 Still here.\n"
    expect send("ann", "STATUS\n").ends_with("encoders=2\n")
    wait(30s)
    expect send("ann", "STATUS\n").ends_with("encoders=1\n")
  })
}

test "after the greeting, a bad line is refused and the connection carries on" with scenarios {
  with_running_relay(() => {
    _ = send("op", "OPERATOR\n")
    expect talk("op", "DANCE\n") == "ERROR bad_command\n"
    expect talk("op", "STATUS".pad_end(1024) + "\n") == "ERROR line_too_long\n"
    expect talk("op", "STATUS".pad_end(1023) + "\n") == idle_status
  })
}

test "a cue is wrapped, and reaches every encoder at its time" with scenarios {
  with_running_relay(() => {
    for encoder in ["main", "backup"] { expect talk(encoder, "ENCODER\n") == "WELCOME T\n" }
    _ = send("ann", "WRITER ann\nTAKEOVER\n")
    expect send("ann", "CUE 5000 Good evening, and welcome to the news at ten.\n") == "OK\n"
    wait(3s)
    expect send("main", "") == ""
    wait(1s)
    for encoder in ["main", "backup"] {
      expect send(encoder, "")
        == "CUE 5000 6920 Good evening, and welcome to the\nCUE 5001 6920 news at ten.\n"
    }
  })
}

test "words with em spaces or ideographic spaces between them aren't cut in two" with scenarios {
  with_running_relay(() => {
    _ = send("encoder", "ENCODER\n")
    _ = send("ann", "WRITER ann\nTAKEOVER\n")
    text = "Good evening, and welcome to tonight's news.".replace(" ", each("\u{2003}", "\u{3000}"))
    expect send("ann", "CUE 0 {text}\n") == "OK\n"
    expect talk("encoder", "") == "CUE T T Good evening, and welcome to\nCUE T T tonight's news.\n"
  })
}

test "only a writer who has taken over can put text on air" with scenarios {
  with_running_relay(() => {
    _ = send("encoder", "ENCODER\n")
    _ = send("op", "OPERATOR\n")
    _ = send("ann", "WRITER ann\n")
    command = each("CUE 0 Hello\n", "WORDS 0 Hello\n", "UNDO\n", "BREAK\n")
    expect send("ann", command) == "ERROR not_your_turn\n"
    expect send(each("op", "encoder"), each("TAKEOVER\n", command)) == "ERROR not_a_writer\n"
    expect send("encoder", "") == ""
  })
}

test "no part of a cue with a direction mark reaches the encoder" with scenarios {
  with_running_relay(() => {
    _ = send("encoder", "ENCODER\n")
    _ = send("ann", "WRITER ann\nTAKEOVER\n")
    expect send("ann", "CUE 0 The score is \u{202e}21\n") == "ERROR bad_text\n"
    expect send("encoder", "") == ""
  })
}

test "a cue that's cut off by a disconnection doesn't air" with scenarios {
  with_running_relay(() => {
    _ = send("encoder", "ENCODER\n")
    _ = send("ann", "WRITER ann\nTAKEOVER\nCUE 2000 The jury found him\nCUE 2500 guil")
    close("ann")
    wait(5s)
    expect send("encoder", "") == "CUE 2000 3080 The jury found him\n"
  })
}

test "at a handoff, the outgoing writer stays live until her text has aired" with scenarios {
  with_running_relay(() => {
    _ = send("encoder", "ENCODER\n")
    expect talk("ann", "WRITER ann\nTAKEOVER\n") == "WELCOME T\nLIVE -\nOK\nLIVE ann\n"
    expect talk("op", "OPERATOR\n") == "WELCOME T\nLIVE ann\n"
    expect talk("bob", "WRITER bob\n") == "WELCOME T\nLIVE ann\n"
    expect send("ann", "CUE 5000 That's the weather.\nCUE 5500 Now") == "OK\n"

    expect send("bob", "TAKEOVER\nCUE 4000 Now sport.\n") == "OK\nOK\n"
    expect send("ann", " sport.\n") == "RELIEVED bob\nERROR not_your_turn\n"
    expect talk("op", "STATUS\n") == "STATUS clock=T live=ann turn=bob pending=2 encoders=1\n"

    wait(5s)
    expect send("encoder", "") == "CUE 5000 6140 That's the weather.\nCUE 5001 6140 Now sport.\n"
    for client in ["ann", "bob", "op"] { expect send(client, "") == "LIVE bob\n" }
  })
}

test "a writer is relieved by another connection that has the same name" with scenarios {
  with_running_relay(() => {
    _ = send("hung", "WRITER ann\nTAKEOVER\n")
    expect talk("fresh", "WRITER ann\nTAKEOVER\n") == "WELCOME T\nLIVE ann\nOK\n"
    expect send("hung", "CUE 0 Hello\n") == "RELIEVED ann\nERROR not_your_turn\n"

    close("hung")
    expect send("fresh", "CUE 0 Hello\n") == "OK\n"
  })
}

test "taking over twice changes nothing" with scenarios {
  with_relay(() => {
    _ = send("ann", "WRITER ann\nTAKEOVER\n")
    expect send("ann", "TAKEOVER\n") == "OK\n"
  })
}

test "an operator is told when the live writer drops out" with scenarios {
  with_running_relay(() => {
    _ = send("ann", "WRITER ann\nTAKEOVER\n")
    _ = send("op", "OPERATOR\n")
    close("ann")
    expect send("op", "") == "LIVE -\n"
    expect talk("op", "STATUS\n") == idle_status
  })
}

// Signals the relay after ann has sent these commands. It has to close every connection, log this
// many lines as unaired and exit with 0.
fn check_shutdown(commands: [Str], signal: unix.SignalKind, unaired_lines: Int) {
  // Only a relay that's started as a command can be sent any signal but SIGTERM.
  scenarios.run(main, autostart: false, () => {
    relay = scenarios.start_command("--listen 127.0.0.1:8090")
    wait(1s)
    _ = send("encoder", "ENCODER\n")
    expect talk("ann", "WRITER ann\nTAKEOVER\n") == "WELCOME T\nLIVE -\nOK\nLIVE ann\n"
    for command in commands { expect send("ann", "{command}\n") == "OK\n" }

    relay.signal(signal)
    for client in ["encoder", "ann"] {
      reply = write_bytes(client, "", 1s)
      expect reply.bytes().is_empty() and reply.is_closed()
    }

    expect relay.wait_for_exit(5s) == 0
    expect relay.stderr().contains("stopping; lines that never aired: {unaired_lines}\n")
  })
}

test "SIGTERM, SIGHUP and Ctrl-C each close the connections, and log what never aired"
    with scenarios {
  check_shutdown(["CUE 9000 x"], each(:term, :hup, :int), unaired_lines: 1)
}

test "a shutdown counts an open line among those that never aired" with scenarios {
  check_shutdown(["CUE 20000 Not yet.", "WORDS 0 Nor this"], :term, unaired_lines: 2)
}
