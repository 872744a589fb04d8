// Estimates the memory that the broker has to keep free for the copies that it holds.
import server/config
import ./household { Name }
import ./state { State }

// Releasing takes memory: some for a batch, and some for each held copy. These are above the most
// that was measured, which was 3 MB and 170 bytes, with the longest names.
const memory_per_batch = 4 << 20
const memory_per_held_copy = 400

// A reader's thread is withdrawn in one change, which takes this much for each copy. The most that
// was measured was about 1,300 bytes, with the longest name.
fn memory_to_withdraw(reader: Name) -> Int { 500 + 16 * reader.size }

// Posts are refused while there's still room to release or withdraw those that have been accepted.
pub fn has_room_for_posts(state: State, family: [Name]) -> Bool {
  to_release = state.held.size() * memory_per_held_copy
  to_withdraw = family.map(reader => state.held.count_under(reader) * memory_to_withdraw(reader))
  config.has_memory_for_growth(memory_per_batch + max(to_release, to_withdraw.max() else 0))
}
