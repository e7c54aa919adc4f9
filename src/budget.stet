// Limits on a search. They count steps and not seconds, and the bytes that a search works out and
// not the machine's, so that every machine gives up at the same point. A step is about one
// operation on a machine word.

// The default leaves room under 2 GB for what isn't counted, such as the stack.
pub data Budget { steps_left: Size, max_bytes: Size = 1_900_000_000 }

// An effort is in millions of steps.
pub const default_effort = 10_000

pub fn Budget.of_effort(effort: Size) -> Budget { Budget { steps_left: effort * 1_000_000 } }

// Why a search stopped early. It's a failure and not an answer, so a search can't mistake it for a
// dead end.
pub type Stop = out_of_effort | too_large

pub inline fn Budget.spend(edit self, steps: Size) {
  if steps > @steps_left { fail Stop.out_of_effort }
  @steps_left -= steps
}

pub fn Budget.spend_on_each(edit self, count: Size, steps: Size) {
  @check_steps(count, steps)
  @steps_left -= count * steps
}

// The product may be too large to work out, as for the area around a very long shape.
pub fn Budget.check_steps(self, count: Size, steps_each: Size) {
  if i128(count) * i128(steps_each) > i128(@steps_left) { fail Stop.out_of_effort }
}

// A search calls this before it allocates, with all that it may then hold.
pub inline fn Budget.check_memory(self, bytes: Int) {
  if bytes > @max_bytes { fail Stop.too_large }
}

// A search's sums use these sizes, in bytes.
pub const word_bytes = 8  // an Int or a u64
pub const point_bytes = 2 * word_bytes
pub const move_bytes = 2 * word_bytes + point_bytes

// A list that has grown may have room for twice its items.
pub inline fn grown_bytes(count: Int, bytes_each: Int) -> Int { 2 * count * bytes_each }
