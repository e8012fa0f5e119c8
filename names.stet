// Names that are kept end to end in one text. Most are shorter than what a Text of their own would
// need for its bookkeeping.
//
// Each name has a seal, which is a hash of it and the names before it. An id carries its name's
// seal, so one that came from a different list of names can be told apart.
import fnv
import ./blocks { nobody }

internal type Names { text: Text, entries: List<Entry> }
  claim @entries.size < nobody
  claim every entry in @entries {
    entry.end <= @text.size and @text.bytes.is_boundary(entry.end)
  }
  claim every index in 1..@entries.size { @entries[index - 1].end <= @entries[index].end }

type Entry { end: Size, seal: u32 }

internal fn Names.new() -> Names {
  claim result.count() == 0

  Names { text: "", entries: [] }
}

internal fn Names.count(self) -> Size { @entries.size }

// Returns the name's index.
internal fn Names.push(edit self, name: Str) -> u32 {
  claim result == old @count() and @count() == result + 1 and @extends(old self)

  index = u32(@entries.size)
  if index + 1 == nobody { too_many_names() }
  earlier = @entries.last()?.seal else 0
  @text.add(name)
  @entries.push(Entry { end: @text.size, seal: (earlier *% 0x0100_0193) ^ fnv.hash_32(name) })
  index
}

internal fn too_many_names() -> never { panic("there are too many names to number") }

internal fn Names.at(self, index: Size) -> Str {
  proved require index < @count()

  start = if index == 0 { 0 } else { @entries[index - 1].end }
  @text[start..@entries[index].end]
}

internal inline fn Names.seal(self, index: u32) -> u32 { @entries[index].seal }

internal inline fn Names.has(self, index: u32, seal: u32) -> Bool {
  index < @entries.size and @entries[index].seal == seal
}

// Each earlier name has kept its seal.
internal spec fn Names.extends(self, before: Names) -> Bool {
  @count() >= before.count()
    and every index in 0..before.count() { @entries[index].seal == before.entries[index].seal }
}
