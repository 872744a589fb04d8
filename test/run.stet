// Runs the built broker on real sockets and a real disk. One household sends a whole day's quota of
// the longest posts, which another holds. The broker is killed, and none is lost or repeated.
import exec
import net
import settings
import server/listener

const post_count = 5_000
const max_line_size = 8_192

fn start_broker(port: net.Port) -> exec.Child {
  program = Env.get("PROGRAM") else panic("PROGRAM isn't set")
  command = exec.any_program(program, ["--listen", "127.0.0.1:{port}"])
  family = exec.EnvVar {
    name: "HOUSEHOLDS",
    value: "jakarta:jakarta-0123456789abcdef,lagos:lagos-0123456789abcdef,london:london-0123456789abcdef",
  }

  :started(broker) = exec.start(command, exec.Start {
    output: :pipe,
    error: :inherit,
    settings: [family],
  }) else panic("the broker didn't start")

  if Exec.stream(broker, :output)?.next() is none { panic("the broker didn't listen") }
  broker
}

type Client { socket: net.Conn, lines: listener.Connection }

fn Client.new(port: net.Port, name: Str, seen: Int) -> Client {
  socket = net.connect("127.0.0.1", port)
  lines = listener.wrap_outgoing(socket.id(), 30s)
  var client = Client { socket, lines }
  client.send("HELLO {name}-0123456789abcdef {seen}")
  client.read("OK {name} {seen}")
  client
}

fn Client.send(edit self, line: Str) {
  @lines.send("{line}\n")
  @lines.flush()
}

fn Client.read(edit self, beginning: Str) {
  line = @lines.read_line(2 * max_line_size).utf8_lossy()
  if not line.starts_with(beginning) {
    Log.line("expected {beginning}, but got {line.first_bytes(80)}")
    panic("wrong line")
  }
}

fn post_all_day(port: net.Port) {
  var london = Client(port, "london", 0), jakarta = Client(port, "jakarta", 0)
  var lagos = Client(port, "lagos", 0)  // It reads nothing until the end, and delays nobody.
  london.send("HOLD on")
  london.read("OK")

  for id in 1..=post_count {
    jakarta.send("POST now food ".pad_end(max_line_size, 'x'))
    jakarta.read("COPY {id} jakarta released")
    jakarta.read("COPY {id} lagos released")
    jakarta.read("COPY {id} london waiting start")
    jakarta.read("OK {id}")
    jakarta.read("MSG {id} {id} jakarta")
  }

  lagos.read("MSG 1 1 jakarta")
}

fn read_backlog(port: net.Port) {
  var london = Client(port, "london", 0)
  london.send("HOLD off")
  london.read("OK")
  for id in 1..=post_count { london.read("MSG {id} {id} jakarta") }

  london.send("NEEDS")
  london.read("OK")
}

fn main() {
  port = settings.port("PORT") else panic("PORT isn't set")
  first = start_broker(port)
  post_all_day(port)
  _ = exec.stop(first, :kill, 10s)

  second = start_broker(port)
  read_backlog(port)
  if exec.stop(second, :term, 10s) is not :exited(0) { panic("the broker didn't stop cleanly") }
}
