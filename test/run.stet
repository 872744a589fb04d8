// Runs the built broker on real sockets and a real disk. One household sends a whole day's quota of
// the longest posts, which another holds. The broker is killed, and none is lost or repeated.
import exec
import net
import settings
import ./broker { Client, max_line_size, post_count, start_broker, stop_broker }

fn post_all_day(port: net.Port) {
  var london = Client(port, "london", 0), jakarta = Client(port, "jakarta", 0)
  var lagos = Client(port, "lagos", 0)  // It reads nothing until the end, and delays nobody.
  london.send("HOLD on")
  london.read("OK")

  for id in 1..=post_count {
    jakarta.send("POST now food ".pad_end(max_line_size, 'x'))
    jakarta.read("COPY {id} jakarta released")
    jakarta.read("COPY {id} lagos released")
    jakarta.read("COPY {id} london waiting start")
    jakarta.read("OK {id}")
    jakarta.read("MSG {id} {id} jakarta")
  }

  lagos.read("MSG 1 1 jakarta")
}

fn read_backlog(port: net.Port) {
  var london = Client(port, "london", 0)
  london.send("HOLD off")
  london.read("OK")
  for id in 1..=post_count { london.read("MSG {id} {id} jakarta") }

  london.send("NEEDS")
  london.read("OK")
}

fn check_kill(port: net.Port) {
  family: List<Text> = ["jakarta", "lagos", "london"]
  first = start_broker(port, family, "data", "256M")
  post_all_day(port)
  _ = exec.stop(first, :kill, 10s)

  second = start_broker(port, family, "data", "256M")
  read_backlog(port)
  stop_broker(second)
}

fn main() {
  port = settings.port("PORT") else panic("PORT isn't set")
  check_kill(port)
}
