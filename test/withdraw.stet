// A broker with little memory is filled up, and still has to let its posts be withdrawn.
import net
import settings
import ./broker { Client, post_until_full, start_broker, stop_broker }

// One household fills the broker with a thread that everyone holds, and then takes it all back.
fn check_withdrawal(port: net.Port, family_size: Size, name_size: Size, text_size: Size) {
  family = List.filled_by(family_size, index => index.zero_pad(name_size))
  broker = start_broker(port, family, "withdrawn-{family_size}-{name_size}", "32M")
  accepted = post_until_full(port, family, id => {
    "{if id == 1 { "POST eid" } else { "REPLY 1 now" }} chat {"x".repeat(text_size)}"
  })

  var sender = Client(port, family[0], 0)
  for (verb, id) in [("WITHDRAW", 1), ("WHEN", accepted)] {
    sender.send("{verb} {id}")
    for name in family { sender.read("COPY {id} {name} withdrawn") }

    sender.read("OK {id}")
  }

  stop_broker(broker)
}

fn main() {
  port = settings.port("PORT") else panic("PORT isn't set")
  check_withdrawal(port, family_size: 12, name_size: 8, text_size: 1)
  check_withdrawal(port, family_size: 40, name_size: 64, text_size: 1)

  // One reader's thread is several times the size of a batch.
  check_withdrawal(port, family_size: 1, name_size: 64, text_size: 2_000)
}
