import random

data Entry { item: u32, key: Rank }

// The model lists its entries in the order they were inserted, and the sort keeps ties that way.
fn first_of(model: [Entry]) -> u32? { model.sorted_by(entry => entry.key).first()?.item }

test "ties go to the earliest item, even after its key has changed" {
  var forest = Forest.new(3), queue = Queue.new()
  forest.insert(edit queue, 2, 9)
  forest.insert(edit queue, 0, 5)
  forest.insert(edit queue, 1, 5)
  expect queue.first() == 0
  forest.change_key(edit queue, 2, 5)
  expect queue.first() == 2
}

test "two queues in one forest agree with two plain lists" (seed: u32) {
  var rng = random.new(seed), forest = Forest.new(40)
  var queues = [Queue.new(); 2], models = List.filled(2, List<Entry>())
  for _ in 0..300 {
    // A third of the steps pick a queue's first item, since removing it is what builds deep trees.
    first = if rng.below(3) == 0 { queues[rng.below(2)].first() } else { none }
    item = first else u32(rng.below(40))
    key = u32(rng.below(8))
    side = models.find_where(model => model.any(entry => entry.item == item)) else rng.below(2)
    match models[side].find_where(entry => entry.item == item) {
      none => {
        forest.insert(edit queues[side], item, key)
        models[side].push(Entry { item, key })
      }
      some(at) if rng.below(3) == 0 => {
        forest.change_key(edit queues[side], item, key)
        models[side][at].key = key
      }
      some(at) => {
        expect forest.key(item) == models[side].remove(at).key
        forest.remove(edit queues[side], item)
      }
    }

    expect queues[side].first() == first_of(models[side])
  }

  for side in 0..2 {
    for entry in models[side].sorted_by(entry => entry.key) {
      expect queues[side].first() == entry.item
      forest.remove(edit queues[side], entry.item)
    }

    expect queues[side].first() is none
  }
}
