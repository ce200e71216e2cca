// Gathers output on the stack, where the planner's pages are still warm. A short run spends longer
// on fresh pages and on writes than on making the text.

const capacity = 40 * 1024

// How much may be added after each call of `make_room`. A frame with a color for every spot fits.
const room = 8 * 1024

type Filled = Int where 0 <= it <= capacity

pub type Sheet { bytes: [u8; capacity] = [u8(0); capacity], size: Filled = 0 }

pub inline fn Sheet.new() -> Sheet { Sheet {} }

pub inline fn Sheet.add(edit self, text: [u8]) { @add_first(text, text.size) }

// Adds the start of a block. Copying a whole block of a fixed size is quicker than copying part.
pub inline fn Sheet.add_first(edit self, block: [u8], count: Int) {
  require 0 <= count <= block.size

  at = @size
  @bytes[at..at + block.size].copy_from(block)
  @size = at + count
}

// The largest number that's shown is a position just past the post.
pub type Number = Int where 0 <= it < 1024

data Numeral { digits: [u8; 4], size: u8 } where size <= 4

const numerals: List<Numeral> = List.filled_by(1024, number => {
  var digits = [u8(0); 4]
  text = "{number}"
  digits[..text.size].copy_from(text)
  Numeral { digits, size: u8(text.size) }
})

pub inline fn Sheet.add_number(edit self, number: Number) {
  @add_first(numerals[number].digits, numerals[number].size)
}

// Adds a number and the symbol that ends it.
pub inline fn Sheet.add_field(edit self, number: Number, end: u8) {
  @add_number(number)
  @add([end])
}

// Writes what's been gathered, if the sheet is nearly full.
pub inline fn Sheet.make_room<E>(edit self, write: fn([u8]) fails E) {
  if @size > capacity - room { @flush(write) }
}

pub fn Sheet.flush<E>(edit self, write: fn([u8]) fails E) {
  if @size > 0 { write(@bytes[..@size]) }
  @size = 0
}
