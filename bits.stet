// Sets of states, kept as one bit for each position.

pub fn words_for(bit_count: Size) -> Size { bit_count.ceil_div(64) }

pub fn has(words: [u64], position: Size) -> Bool { words[position / 64] & bit(position) != 0 }
pub fn add(edit words: [u64], position: Size) { words[position / 64] |= bit(position) }

// Returns a position's bit within its word.
pub fn bit(position: Size) -> u64 { u64(1) << (position % 64) }
