// The numbers that a ring can ask for on its datagrams, so that it can tell when some were lost.

pub type Number = Int where 0 <= it <= 999

pub const first: Number = 1

// The bytes that a number's line takes from its datagram.
pub const line_size = 5

pub fn after(number: Number) -> Number { (number + 1) % 1000 }

// What comes before a datagram's messages.
pub fn heading(number: Number?) -> List<u8> {
  if number is some(value) { copy "#{value.zero_pad(3)}\n".bytes } else { [] }
}
