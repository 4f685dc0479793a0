// Sets of states, kept as one bit for each position.

pub type Offset = Int where 0 <= it < 64

// The index of a word whose positions all fit in a Size.
pub type Word = Int where 0 <= it < 1 << 50

// The part of a set that falls in one word.
pub data Mask { word: u32, bits: u64 }

pub fn words_for(bit_count: Size) -> Size { bit_count.ceil_div(64) }

pub fn is_set(word: u64, offset: Offset) -> Bool { (word >> offset) & 1 == 1 }

pub fn has(words: [u64], position: Size) -> Bool {
  claim result == is_in(words, position)

  words[position / 64] & bit(position) != 0
}

pub fn add(edit words: [u64], position: Size) {
  claim every other: Size {
    is_in(words, other) == (other == position or is_in(old words, other))
  }

  words[position / 64] |= bit(position)
}

pub fn remove(edit words: [u64], position: Size) {
  claim every other: Size {
    is_in(words, other) == (other != position and is_in(old words, other))
  }

  words[position / 64] &= ~bit(position)
}

// Returns a position's bit within its word.
pub fn bit(position: Size) -> u64 {
  claim every offset in 0..64 { is_set(result, offset) == (offset == position % 64) }

  u64(1) << (position % 64)
}

// Returns the word that has the bits from `low` to `high`, including both.
pub fn between(low: Offset, high: Offset) -> u64 {
  claim every offset in 0..64 { is_set(result, offset) == (low <= offset <= high) }

  (u64.max_value() <<% low) & (u64.max_value() >> (63 - high))
}

// Removes the lowest bit of a word, and returns its offset.
pub fn pop_lowest(edit word: u64) -> Offset {
  require word != 0

  claim is_set(old word, result)
  claim every offset in 0..64 {
    if offset < result { not is_set(old word, offset) }
  }

  claim every offset in 0..64 {
    is_set(word, offset) == (is_set(old word, offset) and offset != result)
  }

  claim word < old word

  lowest = word.trailing_zeros()
  word &= word - 1
  lowest
}

// Returns how many of a word's bits are below an offset.
pub fn rank(word: u64, offset: Offset) -> Int { (word & ((u64(1) << offset) - 1)).count_ones() }

// Adds the positions from `first` up to `end` to a set whose positions are all lower.
pub fn append_run(edit masks: List<Mask>, first: Size, end: Size) {
  claim every other: Size {
    covers(masks, other) == (covers(old masks, other) or first <= other < end)
  }

  claim if first <= end and ascend_to(old masks, first) { ascend_to(masks, end) }

  var position = first
  while position < end {
    invariant first <= position and (position <= end or position == first)
    invariant every other: Size {
      covers(masks, other) == (covers(old masks, other) or first <= other < position)
    }

    invariant if ascend_to(old masks, first) { ascend_to(masks, position) }

    word = position / 64
    last = min(end - 1, word * 64 + 63)
    run = between(position % 64, last % 64)
    if edit masks.last() is some(mask) and mask.word == word {
      mask.bits |= run
    } else {
      masks.push(Mask { word: u32(word), bits: run })
    }

    position = last + 1
  }
}

pub spec fn is_in(words: [u64], position: Int) -> Bool {
  opaque
  0 <= position < 64 * words.size and is_set(words[position / 64], position % 64)
}

pub spec fn Mask.has(self, position: Int) -> Bool {
  position >= 0 and position / 64 == @word and is_set(@bits, position % 64)
}

// A set with a mask's bits flipped, if it has that word.
pub spec fn flipped(words: [u64], mask: Mask) -> [u64] {
  opaque

  claim result.size == words.size
  claim every position: Size {
    is_in(result, position)
      == (is_in(words, position) != (mask.has(position) and mask.word < words.size))
  }

  if mask.word >= words.size { return words }
  words.with_item_at(mask.word, words[mask.word] ^ mask.bits)
}

pub spec fn covers(masks: [Mask], position: Int) -> Bool {
  any mask in masks { mask.has(position) }
}

// Whether the masks are for different words, in order, and each of those starts before `end`.
pub spec fn ascend_to(masks: [Mask], end: Int) -> Bool {
  every later in 0..masks.size {
    64 * masks[later].word < end
      and every earlier in 0..later { masks[earlier].word < masks[later].word }
  }
}
