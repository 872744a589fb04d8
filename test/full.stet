// A broker with little memory is filled up, and still has to release all that it accepted.
import net
import settings
import ./broker { Client, post_until_full, start_broker, stop_broker }

// Everyone holds food until the broker has no room for more, and then has to get all of it.
fn check_full(port: net.Port, family_size: Size, name_size: Size, text_size: Size) {
  family = List.filled_by(family_size, index => index.zero_pad(name_size))
  broker = start_broker(port, family, "full-{family_size}-{name_size}-{text_size}", "32M")
  for name in family {
    var reader = Client(port, name, 0)
    reader.send("HOLD on")
    reader.read("OK")
  }

  accepted = post_until_full(port, family, _ => "POST now food {"x".repeat(text_size)}")
  if accepted < 500 { panic("the broker refused a post while it had room") }
  for name in family {
    var reader = Client(port, name, 0)
    reader.send("NEEDS\nHOLD off")
    for line in ["NEED start {accepted}", "OK", "OK"] { reader.read(line) }

    for id in 1..=accepted { reader.read("MSG {id} {id} ") }
  }

  stop_broker(broker)
}

fn main() {
  port = settings.port("PORT") else panic("PORT isn't set")

  // The memory may go on text or on copies, which may be spread over few readers or many.
  check_full(port, family_size: 12, name_size: 8, text_size: 2_000)
  check_full(port, family_size: 1, name_size: 64, text_size: 8_000)
  check_full(port, family_size: 4, name_size: 64, text_size: 1_000)
  check_full(port, family_size: 40, name_size: 2, text_size: 1)
  check_full(port, family_size: 40, name_size: 64, text_size: 1)
}
