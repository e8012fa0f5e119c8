// Priority queues that share one fixed set of nodes, so that many of them need no more memory than
// one. They're pairing heaps: `insert` and `first` take constant time, and `remove` takes
// logarithmic time, amortized.
//
// Items and queues are numbers below the counts given to `new`. An item is in at most one queue.
// The item with the smallest key is first, and ties go to the one that was inserted earliest.
import ./rank_set { Rank }

const nobody: u32 = 0xffff_ffff

// A node's children are a list that's linked both ways. The first child's `previous` is its parent.
// A root's `previous` and `next` mean nothing.
type Node { key: Rank, arrival: Int, child: u32, previous: u32, next: u32 }

pub type Forest { nodes: List<Node>, roots: List<u32>, arrivals: Int }

pub fn Forest.new(item_count: Size, queue_count: Size) -> Forest {
  require item_count <= nobody

  unused = Node { key: 0, arrival: 0, child: nobody, previous: nobody, next: nobody }
  Forest {
    nodes: List.filled(item_count, unused),
    roots: List.filled(queue_count, nobody),
    arrivals: 0,
  }
}

pub inline fn Forest.first(self, queue: Size) -> u32? {
  if @roots[queue] == nobody { none } else { @roots[queue] }
}

pub fn Forest.key(self, item: u32) -> Rank { @nodes[item].key }

pub inline fn Forest.insert(edit self, queue: Size, item: u32, key: Rank) {
  @nodes[item].arrival = @arrivals
  @arrivals += 1
  @nodes[item].key = key
  root = @roots[queue]
  if root == nobody or key < @nodes[root].key {
    @nodes[item].child = root
    @roots[queue] = item
    if root != nobody {
      @nodes[root].previous = item
      @nodes[root].next = nobody
    }
  } else {
    // It's the latest to arrive, so it loses a tie.
    @nodes[item].child = nobody
    @adopt(root, item)
  }
}

// Removes the first item. The queue mustn't be empty.
pub inline fn Forest.pop(edit self, queue: Size) {
  child = @nodes[@roots[queue]].child
  @roots[queue] = if child == nobody or @nodes[child].next == nobody {
    child
  } else {
    @merge_siblings(child)
  }
}

// The item has to be in this queue.
pub inline fn Forest.remove(edit self, queue: Size, item: u32) {
  if item == @roots[queue] { @pop(queue) } else { @remove_below_root(queue, item) }
}

fn Forest.remove_below_root(edit self, queue: Size, item: u32) {
  Node { child, previous, next, .. } = @nodes[item]
  if @nodes[previous].child == item {
    @nodes[previous].child = next
  } else {
    @nodes[previous].next = next
  }

  if next != nobody { @nodes[next].previous = previous }
  if child != nobody {
    @roots[queue] = @merge(@roots[queue], @merge_siblings(child))
  }
}

// The item has to be in this queue. Among equal keys, it still goes by when it was inserted.
pub inline fn Forest.change_key(edit self, queue: Size, item: u32, key: Rank) {
  if item == @roots[queue] and (key <= @nodes[item].key or @nodes[item].child == nobody) {
    @nodes[item].key = key
    return
  }

  @reinsert(queue, item, key)
}

fn Forest.reinsert(edit self, queue: Size, item: u32, key: Rank) {
  @remove(queue, item)
  @nodes[item].key = key
  @nodes[item].child = nobody
  @roots[queue] = if @roots[queue] == nobody { item } else { @merge(@roots[queue], item) }
}

fn Node.comes_before(self, other: Node) -> Bool {
  @key < other.key or (@key == other.key and @arrival < other.arrival)
}

// Makes one of two roots the other's first child, and returns the one that's still a root.
inline fn Forest.merge(edit self, a: u32, b: u32) -> u32 {
  (parent, child) = if @nodes[a].comes_before(@nodes[b]) { (a, b) } else { (b, a) }
  @adopt(parent, child)
  parent
}

inline fn Forest.adopt(edit self, parent: u32, child: u32) {
  sibling = @nodes[parent].child
  @nodes[child].previous = parent
  @nodes[child].next = sibling
  if sibling != nobody { @nodes[sibling].previous = child }
  @nodes[parent].child = child
}

// Merges a list of siblings into one tree. The logarithmic bound depends on doing it in two passes:
// in pairs from the left, and then all the pairs from the right.
fn Forest.merge_siblings(edit self, first: u32) -> u32 {
  var pairs = nobody, rest = first
  while rest != nobody {
    var pair = rest
    partner = @nodes[pair].next
    rest = nobody
    if partner != nobody {
      rest = @nodes[partner].next
      pair = @merge(pair, partner)
    }

    @nodes[pair].next = pairs
    pairs = pair
  }

  var root = nobody
  while pairs != nobody {
    pair = pairs
    pairs = @nodes[pair].next
    root = if root == nobody { pair } else { @merge(root, pair) }
  }

  root
}
