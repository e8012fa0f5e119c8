// Lists that share one fixed set of links. Each is a circle through an anchor, so adding or
// removing a node needs no branch for an empty list or for an end of one.
//
// Anchors and items are both nodes, numbered below the count given to `new`.

type Links { previous: u32, next: u32 }

pub type Circles { links: List<Links> }

// Each node starts in a circle of its own, which for an anchor is an empty list.
pub fn Circles.new(node_count: Size) -> Circles {
  Circles {
    links: List.filled_by(node_count, node => Links { previous: u32(node), next: u32(node) }),
  }
}

pub inline fn Circles.next(self, node: u32) -> u32 { @links[node].next }

pub inline fn Circles.previous(self, node: u32) -> u32 { @links[node].previous }

// Before an anchor is the back of its list. The node mustn't be in a list already.
pub inline fn Circles.insert_before(edit self, next: u32, node: u32) {
  edit links = @links[..]
  previous = links[next].previous
  links[next].previous = node
  links[node] = Links { previous, next }
  links[previous].next = node
}

// Returns whether that left the list empty.
pub inline fn Circles.remove(edit self, node: u32) -> Bool {
  edit links = @links[..]
  Links { previous, next } = links[node]
  links[previous].next = next
  links[next].previous = previous
  previous == next
}

// Empties an anchor's list. Its nodes still lead from one to the next, and the last to the anchor.
pub inline fn Circles.clear(edit self, anchor: u32) {
  @links[anchor] = Links { previous: anchor, next: anchor }
}
