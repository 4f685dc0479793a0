// A list of names, kept in one text so that each doesn't need memory of its own.
pub type Names { text: Text = "", ends: List<u32> = [] }

pub fn Names.new() -> Names { Names {} }

pub fn Names.push(edit self, name: Str) {
  @text.add(name)
  @ends.push(u32(@text.size))
}

pub fn Names.at(self, index: Size) -> Str {
  start = if index == 0 { 0 } else { Int(@ends[index - 1]) }
  @text[start..@ends[index]]
}

test "names come back as they went in" (texts: List<Text>) {
  var names = Names()
  for text in texts { names.push(text) }
  expect List.filled_by(texts.size, index => copy names.at(index)) == texts
}
