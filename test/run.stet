// Runs the built relay on real sockets. Its path is in PROGRAM, and PORT is a free port.
import exec
import net
import settings
import streams { LineReader }
import tasks

type Client { connection: net.Conn, lines: LineReader = LineReader.new(4096) }

fn Client.send(self, line: Str) { @connection.add("{line}\n".bytes) }

fn Client.receive(edit self) -> Text {
  has_line = tasks.limit_waits(30s, () => @connection.next_line(edit @lines))
  if not has_line { panic("the relay closed the connection") }
  @lines.line().utf8_lossy()
}

// Reads a line that has to begin with `prefix`, and returns the rest of it.
fn Client.receive_after(edit self, prefix: Str) -> Text {
  line = @receive()
  line.strip_prefix(prefix) else panic("expected {prefix}, but got {line}")
}

fn join(port: net.Port, greeting: Str) -> Client {
  var client = Client { connection: net.connect("127.0.0.1", port) }
  client.send(greeting)
  _ = client.receive_after("WELCOME ")
  client
}

fn main() {
  program = Env.get("PROGRAM") else panic("PROGRAM isn't set")
  port = settings.port("PORT") else panic("PORT isn't set")
  command = exec.any_program(program, ["--listen", "127.0.0.1:{port}"])
  :started(relay) = exec.start(command, exec.Start { output: :pipe, error: :inherit })
    else panic("the relay didn't start")
  if Exec.stream(relay, :output)?.next() is none { panic("the relay didn't start") }

  var operator = join(port, "OPERATOR")
  _ = operator.receive_after("LIVE -")
  operator.send("STATUS")
  _ = operator.receive_after("STATUS ")

  if exec.stop(relay, :term, 10s) is not :exited(0) { panic("the relay didn't stop cleanly") }
}
