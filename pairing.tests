import random

data Entry { item: u32, key: Rank }

// The model lists its entries in the order they were inserted, and the sort keeps ties that way.
fn first_of(model: [Entry]) -> u32? { model.sorted_by(entry => entry.key).first()?.item }

test "ties go to the earliest item, even after its key has changed" {
  var forest = Forest.new(3, 1)
  forest.insert(0, 2, 9)
  forest.insert(0, 0, 5)
  forest.insert(0, 1, 5)
  expect forest.first(0) == 0
  forest.change_key(0, 2, 5)
  expect forest.first(0) == 2
}

test "two queues in one forest agree with two plain lists" (seed: u32) {
  var rng = random.new(seed), forest = Forest.new(40, 2)
  var models = List.filled(2, List<Entry>())
  for _ in 0..300 {
    // A third of the steps pick a queue's first item, since removing it is what builds deep trees.
    first = if rng.below(3) == 0 { forest.first(rng.below(2)) } else { none }
    item = first else u32(rng.below(40))
    key = u32(rng.below(8))
    side = models.find_where(model => model.any(entry => entry.item == item)) else rng.below(2)
    match models[side].find_where(entry => entry.item == item) {
      none => {
        forest.insert(side, item, key)
        models[side].push(Entry { item, key })
      }
      some(at) if rng.below(3) == 0 => {
        forest.change_key(side, item, key)
        models[side][at].key = key
      }
      some(at) => {
        expect forest.key(item) == models[side].remove(at).key
        forest.remove(side, item)
      }
    }

    expect forest.first(side) == first_of(models[side])
  }

  for side in 0..2 {
    for entry in models[side].sorted_by(entry => entry.key) {
      expect forest.first(side) == entry.item
      forest.remove(side, entry.item)
    }

    expect forest.first(side) is none
  }
}
