// Priority queues that share one fixed set of nodes, so that many of them need no more memory than
// one. They're pairing heaps: `insert` and `first` take constant time, and `remove` takes
// logarithmic time, amortized.
//
// Items and queues are numbers below the counts given to `new`. An item is in at most one queue.
// The item with the smallest key is first, and ties go to the one that was inserted earliest.
import ./blocks { nobody }
import ./rank_set { Rank, rank_count }
import ./trees { Trees, root_comes_first }

internal const no_queue = -1

internal type Forest { trees: Trees, roots: List<u32> }
  claim has_a_tree_for_each_queue(@trees, @roots)

internal fn Forest.new(item_count: Size, queue_count: Size) -> Forest {
  proved require item_count <= nobody
  claim result.item_count() == item_count and result.queue_count() == queue_count
  claim every item in 0..item_count { result.queue_of(item) == no_queue }

  Forest { trees: Trees.new(u32(item_count)), roots: List.filled(queue_count, nobody) }
}

internal inline fn Forest.first(self, queue: Size) -> u32? {
  proved require queue < @queue_count()
  claim if result is some(item) {
    item == @front(queue) and item != nobody
  } else {
    @front(queue) == nobody
  }

  if @roots[queue] == nobody { none } else { @roots[queue] }
}

internal inline fn Forest.key(self, item: u32) -> Rank {
  proved require item < @item_count()
  claim result == @key_of(item)

  @trees.key(item)
}

internal inline fn Forest.insert(edit self, queue: Size, item: u32, key: Rank) {
  proved require queue < @queue_count() and item < @item_count() and @queue_of(item) == no_queue
  claim @queue_of(item) == queue and @key_of(item) == key and @keeps_all_but(old self, item, queue)

  @trees.note_arrival(item)
  @trees.plant(item, key, queue)
  root = @roots[queue]
  if root == nobody or key < @trees.key(root) {
    if root != nobody { @trees.adopt(item, root) }
    @roots[queue] = item
  } else {
    @trees.adopt(root, item)  // It's the latest to arrive, so it loses a tie.
  }
}

// Removes the first item.
internal inline fn Forest.pop(edit self, queue: Size) {
  proved require queue < @queue_count() and @front(queue) != nobody
  claim @queue_of((old self).front(queue)) == no_queue
  claim @keeps_all_but(old self, (old self).front(queue), queue)

  root = @roots[queue]
  @roots[queue] = @trees.uproot(root)
}

internal inline fn Forest.remove(edit self, queue: Size, item: u32) {
  proved require item < @item_count() and @queue_of(item) == queue
  claim @queue_of(item) == no_queue and @keeps_all_but(old self, item, queue)

  if item == @roots[queue] { @pop(queue) } else { @remove_below_root(queue, item) }
}

fn Forest.remove_below_root(edit self, queue: Size, item: u32) {
  proved require item < @item_count() and @queue_of(item) == queue and item != @front(queue)
  claim @queue_of(item) == no_queue and @keeps_all_but(old self, item, queue)

  root = @roots[queue]
  prove root == @front(queue) and root != nobody
  @trees.cut(item)
  rest = @trees.uproot(item)
  if rest != nobody { @roots[queue] = @trees.merge(root, rest) }
}

// Among equal keys, the item still goes by when it was inserted.
internal inline fn Forest.change_key(edit self, queue: Size, item: u32, key: Rank) {
  proved require item < @item_count() and @queue_of(item) == queue
  claim @queue_of(item) == queue and @key_of(item) == key and @keeps_all_but(old self, item, queue)

  if item == @roots[queue] and @trees.can_keep_children(item, key) {
    @trees.set_key(item, key)
  } else {
    @reinsert(queue, item, key)
  }
}

fn Forest.reinsert(edit self, queue: Size, item: u32, key: Rank) {
  proved require item < @item_count() and @queue_of(item) == queue
  claim @queue_of(item) == queue and @key_of(item) == key and @keeps_all_but(old self, item, queue)

  @remove(queue, item)
  @trees.plant(item, key, queue)
  root = @roots[queue]
  @roots[queue] = if root == nobody { item } else { @trees.merge(root, item) }
}

internal spec fn Forest.item_count(self) -> Int { @trees.size() }

internal spec fn Forest.queue_count(self) -> Int { @roots.size }

internal spec fn Forest.queue_of(self, item: Int) -> Int {
  opaque

  claim result == no_queue or (0 <= item < @item_count() and 0 <= result < @queue_count())

  if 0 <= item < @trees.size() and @trees.role(item) != :unused {
    @trees.queue(item)
  } else {
    no_queue
  }
}

internal spec fn Forest.key_of(self, item: Int) -> Int {
  opaque

  claim 0 <= result < rank_count

  if 0 <= item < @trees.size() { @trees.key_of(item) } else { 0 }
}

// The first item is in its queue and has its smallest key. Only an empty queue has nobody first.
internal spec fn Forest.front(self, queue: Int) -> u32 {
  opaque

  require 0 <= queue < @queue_count()
  claim result == nobody or @queue_of(result) == queue
  claim every item in 0..@item_count() {
    if @queue_of(item) == queue { result != nobody and @key_of(result) <= @key_of(item) }
  } by {
    if @queue_of(item) == queue { root_comes_first(@trees, @roots[queue], item) }
  }

  @roots[queue]
}

// The smallest key in a queue, or a number above every key if it's empty.
internal spec fn Forest.least(self, queue: Int) -> Int {
  require 0 <= queue < @queue_count()

  if @front(queue) == nobody { rank_count } else { @key_of(@front(queue)) }
}

internal spec fn Forest.keeps_all_but(self, before: Forest, item: Int, queue: Int) -> Bool {
  @item_count() == before.item_count()
    and @queue_count() == before.queue_count()
    and (every other in 0..@item_count() {
      other == item
        or (@queue_of(other) == before.queue_of(other) and @key_of(other) == before.key_of(other))
    })
    and every other in 0..@queue_count() { other == queue or @front(other) == before.front(other) }
}

spec fn has_a_tree_for_each_queue(trees: Trees, roots: [u32]) -> Bool {
  opaque

  (every queue, root in roots {
    root == nobody
      or (root < trees.size() and trees.role(root) == :root and trees.queue(root) == queue)
  })
    and every item in 0..trees.size() {
      trees.role(item) == :unused
        or (0 <= trees.queue(item) < roots.size
          and (trees.role(item) == :linked or roots[trees.queue(item)] == item))
    }
}
