// Runs the built broker on real sockets and a real disk. One household sends a whole day's quota of
// the longest posts, which another holds. The broker is killed, and none is lost or repeated.
// Then a broker with little memory is filled up, and still has to release all that it accepted,
// or let it be withdrawn.
import exec
import net
import settings
import server/listener

const post_count = 5_000
const max_line_size = 8_192

fn start_broker(port: net.Port, family: [Text], folder: Str, memory: Setting) -> exec.Child {
  program = Env.get("PROGRAM") else panic("PROGRAM isn't set")
  command = exec.any_program(program, ["--listen", "127.0.0.1:{port}", "--data", folder])
  tokens = family.map(name => "{name}:{name}-0123456789abcdef").join(",")

  :started(broker) = exec.start(command, exec.Start {
    output: :pipe,
    error: :inherit,
    settings: [
      exec.any_env("HOUSEHOLDS", tokens),
      exec.EnvVar { name: "STET_MEMORY", value: memory },
    ],
  }) else panic("the broker didn't start")

  if Exec.stream(broker, :output)?.next() is none { panic("the broker didn't listen") }
  broker
}

fn stop_broker(broker: exec.Child) {
  if exec.stop(broker, :term, 10s) is not :exited(0) { panic("the broker didn't stop cleanly") }
}

type Client { socket: net.Conn, lines: listener.Connection }

fn Client.new(port: net.Port, name: Str, seen: Int) -> Client {
  socket = net.connect("127.0.0.1", port)
  lines = listener.wrap_outgoing(socket.id(), 30s)
  var client = Client { socket, lines }
  client.send("HELLO {name}-0123456789abcdef {seen}")
  client.read("OK {name} {seen}")
  client
}

fn Client.send(edit self, line: Str) {
  @lines.send("{line}\n")
  @lines.flush()
}

fn Client.next_line(edit self) -> Text { @lines.read_line(2 * max_line_size).utf8_lossy() }

fn Client.read(edit self, beginning: Str) {
  line = @next_line()
  if not line.starts_with(beginning) {
    Log.line("expected {beginning}, but got {line.first_bytes(80)}")
    panic("wrong line")
  }
}

// ## A day's quota, across a kill

fn post_all_day(port: net.Port) {
  var london = Client(port, "london", 0), jakarta = Client(port, "jakarta", 0)
  var lagos = Client(port, "lagos", 0)  // It reads nothing until the end, and delays nobody.
  london.send("HOLD on")
  london.read("OK")

  for id in 1..=post_count {
    jakarta.send("POST now food ".pad_end(max_line_size, 'x'))
    jakarta.read("COPY {id} jakarta released")
    jakarta.read("COPY {id} lagos released")
    jakarta.read("COPY {id} london waiting start")
    jakarta.read("OK {id}")
    jakarta.read("MSG {id} {id} jakarta")
  }

  lagos.read("MSG 1 1 jakarta")
}

fn read_backlog(port: net.Port) {
  var london = Client(port, "london", 0)
  london.send("HOLD off")
  london.read("OK")
  for id in 1..=post_count { london.read("MSG {id} {id} jakarta") }

  london.send("NEEDS")
  london.read("OK")
}

fn check_kill(port: net.Port) {
  family: List<Text> = ["jakarta", "lagos", "london"]
  first = start_broker(port, family, "data", "256M")
  post_all_day(port)
  _ = exec.stop(first, :kill, 10s)

  second = start_broker(port, family, "data", "256M")
  read_backlog(port)
  stop_broker(second)
}

// ## A broker that's full

// Returns how many posts were accepted before the first refusal.
fn post_until_full(port: net.Port, family: [Text], text_size: Size) -> Int {
  var accepted = 0
  for name in family {
    var sender = Client(port, name, 0)
    for _ in 0..post_count {
      sender.send("POST now food {"x".repeat(text_size)}")
      if sender.next_line().starts_with("ERR full") { return accepted }
      accepted += 1
      for _ in family[1..] { sender.read("COPY {accepted} ") }

      sender.read("OK {accepted}")
    }
  }

  panic("the broker never filled up")
}

// Everyone holds food until the broker has no room for more, and then has to get all of it.
fn check_full(port: net.Port, family_size: Size, name_size: Size, text_size: Size) {
  family = List.filled_by(family_size, index => index.zero_pad(name_size))
  broker = start_broker(port, family, "full-{family_size}-{name_size}-{text_size}", "32M")
  for name in family {
    var reader = Client(port, name, 0)
    reader.send("HOLD on")
    reader.read("OK")
  }

  accepted = post_until_full(port, family, text_size)
  if accepted < 500 { panic("the broker refused a post while it had room") }
  for name in family {
    var reader = Client(port, name, 0)
    reader.send("NEEDS\nHOLD off")
    for line in ["NEED start {accepted}", "OK", "OK"] { reader.read(line) }

    for id in 1..=accepted { reader.read("MSG {id} {id} ") }
  }

  stop_broker(broker)
}

// One household fills the broker with a thread that everyone holds, and then takes it all back.
fn check_withdrawal(port: net.Port, family_size: Size, name_size: Size) {
  family = List.filled_by(family_size, index => index.zero_pad(name_size))
  broker = start_broker(port, family, "withdrawn-{family_size}-{name_size}", "32M")
  var sender = Client(port, family[0], 0), accepted = 0
  loop {
    sender.send(if accepted == 0 { "POST eid chat x" } else { "REPLY 1 now chat x" })
    if sender.next_line().starts_with("ERR full") { break }
    accepted += 1
    for _ in family[1..] { sender.read("COPY {accepted} ") }

    sender.read("OK {accepted}")
  }

  for (verb, id) in [("WITHDRAW", 1), ("WHEN", accepted)] {
    sender.send("{verb} {id}")
    for name in family { sender.read("COPY {id} {name} withdrawn") }

    sender.read("OK {id}")
  }

  stop_broker(broker)
}

fn main() {
  port = settings.port("PORT") else panic("PORT isn't set")
  check_kill(port)

  // The memory may go on text or on copies, which may be spread over few readers or many.
  check_full(port, family_size: 12, name_size: 8, text_size: 2_000)
  check_full(port, family_size: 1, name_size: 64, text_size: 8_000)
  check_full(port, family_size: 4, name_size: 64, text_size: 1_000)
  check_full(port, family_size: 40, name_size: 2, text_size: 1)
  check_full(port, family_size: 40, name_size: 64, text_size: 1)

  check_withdrawal(port, family_size: 12, name_size: 8)
  check_withdrawal(port, family_size: 40, name_size: 64)
}
