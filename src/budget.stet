// Limits on a search. They count steps and not seconds, so that every machine gives up at the same
// point. A step is about one operation on a machine word.

pub data Budget { steps_left: Size }

// It's a failure and not an answer, so a search can't mistake it for a dead end.
pub data OutOfSteps {}

pub inline fn Budget.spend(edit self, steps: Size) {
  if steps > @steps_left { fail OutOfSteps {} }
  @steps_left -= steps
}

// The product may be too large to work out, as for the area around a very long shape.
pub fn Budget.spend_on_each(edit self, count: Size, steps: Size) {
  if i128(count) * i128(steps) > i128(@steps_left) { fail OutOfSteps {} }
  @steps_left -= count * steps
}
