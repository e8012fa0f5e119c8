// Names that are kept end to end in one text. Most are shorter than what a Text of their own would
// need for its bookkeeping.

pub type Names { text: Text, ends: List<Size> }

pub fn Names.new() -> Names { Names { text: "", ends: [] } }

pub fn Names.count(self) -> Size { @ends.size }

pub fn Names.push(edit self, name: Str) {
  @text.add(name)
  @ends.push(@text.size)
}

pub fn Names.at(self, index: Size) -> Str {
  start = if index == 0 { 0 } else { @ends[index - 1] }
  @text[start..@ends[index]]
}
