// Heap-ordered trees in one fixed set of nodes, which pairing.stet makes its queues from.
import ./blocks { nobody }
import ./counts { counted }
import ./rank_set { Rank }

// A node's children are a list that's linked both ways. The first child's `previous` is its parent.
// A root's `previous` and `next` mean nothing.
type Node {
  key: Rank = 0,
  arrival: Int = 0,
  child: u32 = nobody,
  previous: u32 = nobody,
  next: u32 = nobody,
  place: ProofOnly<Place> = proof_only(Place {}),
}

// A head is the first of some siblings that have lost their parent, and are being merged.
internal spec type Role = unused | root | head | linked

spec data Place {
  role: Role = :unused,
  queue: Int = 0,
  floor: Int = 0,      // No key is below this, in the node's tree or those of its later siblings.
  linked_at: Int = 0,  // It rises along `previous`, so that can't lead round in a circle.
}

spec data Count { value: Int }

internal type Trees { nodes: List<Node>, arrivals: Size, links: ProofOnly<Count> }
  claim @nodes.size <= nobody and @links.value >= 0
  claim are_sound(@nodes, @links.value)

internal fn Trees.new(count: u32) -> Trees {
  claim result.size() == count
  claim every item in 0..count { result.role(item) == :unused }

  Trees { nodes: List.filled(count, Node {}), arrivals: 0, links: proof_only(Count { value: 0 }) }
}

internal inline fn Trees.key(self, item: u32) -> Rank {
  proved require item < @size()

  @nodes[item].key
}

// Makes the item lose a tie with any that arrived before.
internal inline fn Trees.note_arrival(edit self, item: u32) {
  proved require item < @size()
  claim @keeps_all_but(old self, nobody)
  claim every other in 0..@size() { @role(other) == (old self).role(other) }

  @nodes[item].arrival = @arrivals
  @arrivals = counted(@arrivals)
}

// Makes a tree of one item.
internal inline fn Trees.plant(edit self, item: u32, key: Rank, queue: Size) {
  proved require item < @size() and @role(item) == :unused
  claim @keeps_all_but(old self, item)
  claim @role(item) == :root and @queue(item) == queue and @key_of(item) == key
  claim every other in 0..@size() { other == item or @role(other) == (old self).role(other) }

  @nodes[item].key = key
  @nodes[item].child = nobody
  @nodes[item].place = proof_only(Place { role: :root, queue })
}

// Whether the item is sure to come before its children if it's given this key.
internal inline fn Trees.can_keep_children(self, item: u32, key: Rank) -> Bool {
  proved require item < @size()

  key <= @nodes[item].key or @nodes[item].child == nobody
}

internal inline fn Trees.set_key(edit self, root: u32, key: Rank) {
  proved require root < @size() and @role(root) == :root and @can_keep_children(root, key)
  claim @keeps_all_but(old self, root)
  claim @queue(root) == (old self).queue(root) and @key_of(root) == key
  claim every other in 0..@size() { @role(other) == (old self).role(other) }

  @nodes[root].key = key
}

// Makes one of two roots the other's first child, and returns the one that's still a root.
internal inline fn Trees.merge(edit self, a: u32, b: u32) -> u32 {
  proved require @are_two_roots(a, b)
  claim @keeps_all_but(old self, nobody)
  claim result == a or result == b
  claim @keeps_heights_but(old self, a, b)
  claim every item in 0..@size() {
    @role(item)
      == if item != result and (item == a or item == b) {
        Role.linked
      } else {
        (old self).role(item)
      }
  }

  (parent, child) = if @nodes[a].comes_before(@nodes[b]) { (a, b) } else { (b, a) }
  @adopt(parent, child)
  parent
}

fn Node.comes_before(self, other: Node) -> Bool {
  @key < other.key or (@key == other.key and @arrival < other.arrival)
}

internal inline fn Trees.adopt(edit self, parent: u32, child: u32) {
  proved require @are_two_roots(parent, child) and @key_of(parent) <= @key_of(child)
  claim @keeps_all_but(old self, nobody)
  claim every item in 0..@size() {
    @role(item) == if item == child { Role.linked } else { (old self).role(item) }
  }

  claim @keeps_heights_but(old self, child, child)

  sibling = @nodes[parent].child
  @nodes[child].previous = parent
  @nodes[child].next = sibling
  if sibling != nobody { @nodes[sibling].previous = child }
  @nodes[parent].child = child
  @nodes[child].place = proof_only(
    Place {
      role: :linked,
      queue: @nodes[parent].place.queue,
      floor: @nodes[parent].key,
      linked_at: @links.value,
    }
  )
  @links = proof_only(Count { value: @links.value + 1 })
}

// Takes an item and its descendants out of their tree.
internal inline fn Trees.cut(edit self, item: u32) {
  proved require item < @size() and @role(item) == :linked
  claim @keeps_all_but(old self, nobody)
  claim every other in 0..@size() {
    @role(other) == if other == item { Role.root } else { (old self).role(other) }
  }

  Node { previous, next, .. } = @nodes[item]
  if @nodes[previous].child == item {
    @nodes[previous].child = next
  } else {
    @nodes[previous].next = next
  }

  if next != nobody { @nodes[next].previous = previous }
  @nodes[item].place = proof_only(Place { ..@nodes[item].place, role: :root })
}

// Removes a root, and returns the root of what's left of its tree, or nobody.
internal inline fn Trees.uproot(edit self, root: u32) -> u32 {
  proved require root < @size() and @role(root) == :root
  claim @keeps_all_but(old self, root) and @role(root) == :unused
  claim result == nobody
    or (result < @size()
      and (old self).role(result) == :linked
      and @queue(result) == (old self).queue(root))
  claim every item in 0..@size() {
    item == root or @role(item) == if item == result { Role.root } else { (old self).role(item) }
  }

  child = @orphan(root)
  if child == nobody { return nobody }
  if @nodes[child].next != nobody { return @merge_siblings(child) }
  _ = @split(child)
  child
}

// Removes a root, and returns the head of its children.
inline fn Trees.orphan(edit self, root: u32) -> u32 {
  proved require root < @size() and @role(root) == :root
  claim @keeps_all_but(old self, root) and @role(root) == :unused
  claim result == nobody
    or (result < @size()
      and (old self).role(result) == :linked
      and @queue(result) == (old self).queue(root))
  claim every item in 0..@size() {
    item == root or @role(item) == if item == result { Role.head } else { (old self).role(item) }
  }

  child = @nodes[root].child
  @nodes[root].place = proof_only(Place {})
  if child != nobody {
    @nodes[child].place = proof_only(Place { ..@nodes[child].place, role: :head })
  }

  child
}

// Makes a head a root, and returns the head of its other siblings.
inline fn Trees.split(edit self, head: u32) -> u32 {
  proved require head < @size() and @role(head) == :head
  claim @keeps_all_but(old self, nobody)
  claim result == (old self).nodes[head].next and 0 <= @height(result) < (old self).height(head)
  claim result == nobody
    or (result < @size() and (old self).role(result) == :linked and @queue(result) == @queue(head))
  claim every item in 0..@size() {
    @role(item)
      == if item == head {
        Role.root
      } else if item == result {
        Role.head
      } else {
        (old self).role(item)
      }
  }

  next = @nodes[head].next
  @nodes[head].place = proof_only(Place { ..@nodes[head].place, role: :root })
  if next != nobody {
    @nodes[next].place = proof_only(Place { ..@nodes[next].place, role: :head })
  }

  next
}

// Puts a root in front of some siblings, or of nobody.
inline fn Trees.prepend(edit self, root: u32, head: u32) {
  proved require root < @size() and @role(root) == :root
  proved require head == nobody
    or (head < @size() and @role(head) == :head and @queue(head) == @queue(root))
  claim @keeps_all_but(old self, nobody)
  claim every item in 0..@size() {
    @role(item)
      == if item == root {
        Role.head
      } else if item == head {
        Role.linked
      } else {
        (old self).role(item)
      }
  }

  claim @keeps_heights_but(old self, root, root)

  @nodes[root].next = head
  @nodes[root].place =
    proof_only(Place { ..@nodes[root].place, role: :head, floor: 0, linked_at: @links.value })
  @links = proof_only(Count { value: @links.value + 1 })
  if head != nobody {
    @nodes[head].previous = root
    @nodes[head].place = proof_only(Place { ..@nodes[head].place, role: :linked })
  }
}

// Merges a list of siblings into one tree. The logarithmic bound depends on doing it in two passes:
// in pairs from the left, and then all the pairs from the right.
fn Trees.merge_siblings(edit self, first: u32) -> u32 {
  proved require first < @size() and @role(first) == :head
  claim @keeps_all_but(old self, nobody)
  claim (old self).is_below(first, result)
  claim every item in 0..@size() {
    @role(item)
      == if item == result {
        Role.root
      } else if item == first {
        Role.linked
      } else {
        (old self).role(item)
      }
  }

  var pairs = nobody, rest = first
  while rest != nobody {
    invariant @keeps_all_but(old self, nobody) and pairs != rest
    invariant rest == nobody or (old self).is_below(first, rest)
    invariant pairs == nobody or (old self).is_below(first, pairs)
    invariant every item in 0..@size() {
      @role(item)
        == if item == rest or item == pairs {
          Role.head
        } else if item == first {
          Role.linked
        } else {
          (old self).role(item)
        }
    }

    decreases @height(rest)

    var pair = rest
    partner = @split(pair)
    rest = nobody
    if partner != nobody {
      rest = @split(partner)
      pair = @merge(pair, partner)
    }

    @prepend(pair, pairs)
    pairs = pair
  }

  var root = pairs
  pairs = @split(root)
  while pairs != nobody {
    invariant @keeps_all_but(old self, nobody) and pairs != root
    invariant (old self).is_below(first, root)
    invariant pairs == nobody or (old self).is_below(first, pairs)
    invariant every item in 0..@size() {
      @role(item)
        == if item == root {
          Role.root
        } else if item == pairs {
          Role.head
        } else if item == first {
          Role.linked
        } else {
          (old self).role(item)
        }
    }

    decreases @height(pairs)

    pair = pairs
    pairs = @split(pair)
    root = @merge(root, pair)
  }

  root
}

// If only `root` can be unlinked in an item's queue, it's the root above that item.
internal proof fn root_comes_first(trees: Trees, root: u32, item: Int) {
  require 0 <= item < trees.size() and trees.role(item) != :unused
  require every other in 0..trees.size() {
    if trees.role(other) is :root | :head and trees.queue(other) == trees.queue(item) {
      other == root and trees.role(other) == :root
    }
  }

  decreases if trees.role(item) == :linked {
    trees.links.value - trees.nodes[item].place.linked_at
  } else {
    0
  }

  claim root < trees.size()
    and trees.role(root) == :root
    and trees.key_of(root) <= trees.key_of(item)
  claim item == root or trees.key_of(root) <= trees.nodes[item].place.floor

  if trees.role(item) == :linked { root_comes_first(trees, root, trees.nodes[item].previous) }
}

internal spec fn Trees.size(self) -> Int { @nodes.size }

internal spec fn Trees.role(self, item: Int) -> Role {
  require 0 <= item < @nodes.size

  @nodes[item].place.role
}

internal spec fn Trees.queue(self, item: Int) -> Int {
  require 0 <= item < @nodes.size

  @nodes[item].place.queue
}

internal spec fn Trees.key_of(self, item: Int) -> Int {
  require 0 <= item < @nodes.size

  @nodes[item].key
}

internal spec fn Trees.keeps_all_but(self, before: Trees, item: Int) -> Bool {
  @size() == before.size() and every other in 0..@size() {
    other == item
      or (@queue(other) == before.queue(other) and @key_of(other) == before.key_of(other))
  }
}

internal spec fn Trees.are_two_roots(self, a: u32, b: u32) -> Bool {
  a != b
    and a < @size()
    and b < @size()
    and @role(a) == :root
    and @role(b) == :root
    and @queue(a) == @queue(b)
}

// It falls along a list of siblings, and is 0 past the end.
spec fn Trees.height(self, item: Int) -> Int {
  if 0 <= item < @nodes.size { @nodes[item].place.linked_at + 1 } else { 0 }
}

spec fn Trees.keeps_heights_but(self, before: Trees, a: u32, b: u32) -> Bool {
  every item in 0..@size() {
    item == a or item == b or @height(item) == before.height(item)
  }
}

spec fn Trees.is_below(self, head: u32, item: u32) -> Bool {
  head < @size()
    and item < @size()
    and @queue(item) == @queue(head)
    and (item == head or @role(item) == :linked)
}

spec fn are_sound(nodes: [Node], links: Int) -> Bool {
  opaque

  (every item in 0..nodes.size { child_is_sound(nodes, item) })
    and (every item in 0..nodes.size { next_is_sound(nodes, item, links) })
    and (every item in 0..nodes.size { previous_is_sound(nodes, item) })
}

spec fn follows(nodes: [Node], item: Int, other: u32, floor: Int) -> Bool {
  require 0 <= item < nodes.size

  other < nodes.size
    and nodes[other].place.role == :linked
    and nodes[other].previous == item
    and nodes[other].place.queue == nodes[item].place.queue
    and nodes[other].place.floor >= floor
    and (nodes[item].place.role == :root
      or nodes[other].place.linked_at < nodes[item].place.linked_at)
}

spec fn child_is_sound(nodes: [Node], item: Int) -> Bool {
  require 0 <= item < nodes.size

  node = nodes[item]
  node.place.role == :unused or node.child == nobody or follows(nodes, item, node.child, node.key)
}

spec fn next_is_sound(nodes: [Node], item: Int, links: Int) -> Bool {
  require 0 <= item < nodes.size

  node = nodes[item]
  if node.place.role is :head | :linked {
    0 <= node.place.floor <= node.key
      and 0 <= node.place.linked_at < links
      and (node.next == nobody
        or (node.next != node.child and follows(nodes, item, node.next, node.place.floor)))
  } else {
    true
  }
}

spec fn previous_is_sound(nodes: [Node], item: Int) -> Bool {
  require 0 <= item < nodes.size

  previous = nodes[item].previous
  nodes[item].place.role != :linked
    or (previous < nodes.size
      and nodes[previous].place.role != :unused
      and (nodes[previous].child == item
        or (nodes[previous].place.role != :root and nodes[previous].next == item)))
}
