import random { Rng }

data Entry { timer: u32, deadline: u64 }

// A time after now, of any size. It's often at or beside the edge of a slot.
fn any_later(edit rng: Rng, now: u64, max_bits: Int) -> u64 {
  span = u64(1) << rng.below(max_bits)
  offset = if rng.below(2) == 0 {
    rng.next() % span
  } else {
    span - now % span + u64(rng.below(3)) - 1
  }

  now + max(offset, 1)
}

test "a wheel agrees with a plain list" (seed: u32) {
  var rng = random.new(seed), model = List<Entry>(), now: u64 = 0
  var blocks = List.filled(20, Block { rank: 0 }), wheel = Wheel.new(proof_only(blocks))
  max_bits = rng.between(1, 63)
  for _ in 0..400 {
    timer = u32(rng.below(20))
    if rng.below(4) == 0 {
      // The clock never passes Int's range, though a deadline can.
      until = min(any_later(edit rng, now, max_bits), u64(Int.max_value()))
      var expired = List<Entry>()
      while wheel.next_check <= until {
        expect wheel.next_check >= now
        now = wheel.next_check
        if wheel.check(edit blocks) is some(due) {
          expired.push(Entry { timer: due, deadline: now })
        }
      }

      now = until
      expect expired
        == model.filter(entry => entry.deadline <= now).sorted_by(entry => entry.deadline)
      model.retain(entry => entry.deadline > now)
    } else if model.find_where(entry => entry.timer == timer) is some(at) {
      wheel.cancel(edit blocks, model.remove(at).timer)
    } else {
      tie = if rng.below(3) == 0 { rng.choice(model)?.deadline } else { none }
      deadline = tie else any_later(edit rng, now, max_bits)
      wheel.start(edit blocks, timer, deadline)
      model.push(Entry { timer, deadline })
    }

    expect wheel.occupied.all(word => word == 0) == model.is_empty()
  }
}
