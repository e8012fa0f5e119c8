// A first-in, first-out queue in a fixed number of slots.

// The items are in the `size` slots that begin at `head`, wrapping around at the end.
internal type Ring<T: Owned> { slots: List<T?>, head: Size, internal readonly size: Size }
  claim @size <= @slots.size and (@head < @slots.size or @head == 0)
  claim every index, slot in @slots {
    (slot is not none) == (@head <= index < @head + @size or index < @head + @size - @slots.size)
  }

internal fn Ring.new(capacity: Size) -> Ring<T> {
  claim result.size == 0 and result.capacity() == capacity

  Ring { slots: List.filled_by(capacity, _ => none), head: 0, size: 0 }
}

internal fn Ring.capacity(self) -> Size { @slots.size }

internal fn Ring.is_full(self) -> Bool { @size == @slots.size }

internal fn Ring.push(edit self, take item: T) {
  require @size < @capacity()
  claim @size == old @size + 1 and @capacity() == old @capacity()
  claim identical(@item(old @size), some(old item))
  claim every position in 0..old @size { identical(@item(position), (old self).item(position)) }
  claim identical(@items(), (old self).items() + [some(old item)])

  @slots[slot_at(@head, @size, @slots.size)] = item
  @size += 1
}

internal fn Ring.pop(edit self) -> T? {
  claim (result is none) == (old @size == 0)
  claim identical(result, (old self).item(0))
  claim @size == max(old @size - 1, 0) and @capacity() == old @capacity()
  claim every position in 0..@size { identical(@item(position), (old self).item(position + 1)) }
  claim identical((old self).items(), if result is none { @items() } else { [result] + @items() })

  if @size == 0 { return none }
  item = @slots[@head].take()
  @head = slot_at(@head, 1, @slots.size)
  @size -= 1
  item
}

fn slot_at(head: Size, position: Size, capacity: Size) -> Int {
  if head + position < capacity { head + position } else { head + position - capacity }
}

// The item that has this many ahead of it.
internal spec fn Ring.item(self, position: Int) -> T? {
  if 0 <= position < @size { @slots[(@head + position) % @slots.size] } else { none }
}

// All the items, oldest first. None of them is none.
internal spec fn Ring.items(self) -> [T?] {
  opaque

  claim result.size == @size

  range_list(0, @size).map(position => @item(position))
}
