// Starts the built broker for the scripts, and speaks to it on real sockets.
import exec
import net
import server/listener

pub const post_count = 5_000
pub const max_line_size = 8_192

pub fn start_broker(port: net.Port, family: [Text], folder: Str, memory: Setting) -> exec.Child {
  program = Env.get("PROGRAM") else panic("PROGRAM isn't set")
  command = exec.any_program(program, ["--listen", "127.0.0.1:{port}", "--data", folder])
  tokens = family.map(name => "{name}:{name}-0123456789abcdef").join(",")

  :started(broker) = exec.start(command, exec.Start {
    output: :pipe,
    error: :inherit,
    settings: [
      exec.any_env("HOUSEHOLDS", tokens),
      exec.EnvVar { name: "STET_MEMORY", value: memory },
    ],
  }) else panic("the broker didn't start")

  if Exec.stream(broker, :output)?.next() is none { panic("the broker didn't listen") }
  broker
}

pub fn stop_broker(broker: exec.Child) {
  if exec.stop(broker, :term, 10s) is not :exited(0) { panic("the broker didn't stop cleanly") }
}

pub type Client { socket: net.Conn, lines: listener.Connection }

pub fn Client.new(port: net.Port, name: Str, seen: Int) -> Client {
  socket = net.connect("127.0.0.1", port)
  lines = listener.wrap_outgoing(socket.id(), 30s)
  var client = Client { socket, lines }
  client.send("HELLO {name}-0123456789abcdef {seen}")
  client.read("OK {name} {seen}")
  client
}

pub fn Client.send(edit self, line: Str) {
  @lines.send("{line}\n")
  @lines.flush()
}

pub fn Client.next_line(edit self) -> Text { @lines.read_line(2 * max_line_size).utf8_lossy() }

pub fn Client.read(edit self, beginning: Str) {
  line = @next_line()
  if not line.starts_with(beginning) {
    Log.line("expected {beginning}, but got {line.first_bytes(80)}")
    panic("wrong line")
  }
}

// Has each household in turn send its quota, and returns how many posts were accepted before the
// first refusal. `line_for` writes the request for the post with that id.
pub fn post_until_full(port: net.Port, family: [Text], line_for: fn(Int) -> Text) -> Int {
  var accepted = 0
  for name in family {
    var sender = Client(port, name, 0)
    for _ in 0..post_count {
      sender.send(line_for(accepted + 1))
      if sender.next_line().starts_with("ERR full") { return accepted }
      accepted += 1
      for _ in family[1..] { sender.read("COPY {accepted} ") }

      sender.read("OK {accepted}")
    }
  }

  panic("the broker never filled up")
}
