import random

test "a tally agrees with a list, as it grows and shrinks" (seed: u32) {
  var rng = random.new(seed), tally = Tally.new(), model = List<Int>()
  for serial in 0..300 {
    removal_percent = if serial % 150 < 75 { 15 } else { 85 }
    if rng.below(100) >= removal_percent {
      tally.add(serial)
      model.push(serial)
    } else if not model.is_empty() {
      tally.remove(model.remove(rng.below(model.size)))
    }

    limit = rng.below(serial + 3) - 1
    expect tally.count_up_to(limit) == model.count(each => each <= limit)
    at = rng.below(model.size + 1)
    expect tally.first_reached(each => tally.count_up_to(each) > at) == model.get(at)
    expect tally.is_empty() == model.is_empty()

    // Removed numbers don't pile up.
    expect tally.nodes.size <= 2 * model.size
  }
}
