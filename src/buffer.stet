// Gathers output, so that it takes few writes.

// This fits in the memory that the planner has just freed, along with the captions. A short run
// spends longer on fresh pages than on a few more writes.
const capacity = 26 * 1024

type Filled = Int where 0 <= it <= capacity

pub type Buffer { bytes: Box<[u8; capacity]>, size: Filled = 0 }

pub inline fn Buffer.new() -> Buffer { Buffer { bytes: Box.of([u8(0); capacity]) } }

pub inline fn Buffer.add(edit self, text: [u8]) { @add_first(text, text.size) }

// Adds the start of a block. Copying a whole block of a fixed size is quicker than copying part.
pub inline fn Buffer.add_first(edit self, block: [u8], count: Int) {
  require 0 <= count <= block.size

  at = @size
  @bytes.value[at..at + block.size].copy_from(block)
  @size = at + count
}

// The largest number that's shown is the furthest position at which a carriage can come to rest.
pub type Number = Int where 0 <= it < 1024

data Numeral { digits: [u8; 4], size: u8 } where size <= 4

const numerals: List<Numeral> = List.filled_by(1024, number => {
  var digits = [u8(0); 4]
  text = "{number}"
  digits[..text.size].copy_from(text)
  Numeral { digits, size: u8(text.size) }
})

pub inline fn Buffer.add_number(edit self, number: Number) {
  @add_first(numerals[number].digits, numerals[number].size)
}

// Adds a number and the symbol that ends it.
pub inline fn Buffer.add_field(edit self, number: Number, end: u8) {
  @add_number(number)
  @add([end])
}

// Writes what's been gathered, unless there's room for this many more bytes.
pub inline fn Buffer.make_room<E>(edit self, bytes: Size, write: fn([u8]) fails E) {
  if @size > capacity - bytes { @flush(write) }
}

pub fn Buffer.flush<E>(edit self, write: fn([u8]) fails E) {
  if @size > 0 { write(@bytes.value[..@size]) }
  @size = 0
}
