// The numbers that a ring can ask for on its datagrams, so that it can tell when some were lost.

pub type Number = Int where 0 <= it <= 999

pub const first: Number = 1

// The bytes that a number's line takes from its datagram.
pub const line_size = 5

pub fn after(number: Number) -> Number { (number + 1) % 1000 }

// Says that a datagram has used up one number, if numbering is on.
pub spec fn has_advanced(was: Number?, next: Number?) -> Bool {
  used = was else return next is none
  next is some(number) and number == if used == 999 { 0 } else { used + 1 }
}

// Says that the count has begun, gone on or ended, as it was asked to.
pub spec fn is_set(is_on: Bool, was: Number?, next: Number?) -> Bool {
  if is_on { next == (was else 1) } else { next is none }
}

// What comes before a datagram's messages.
pub fn heading(number: Number?) -> List<u8> {
  claim if number is some(n) {
    result is ['#', hundreds, tens, ones, '\n']
      and hundreds == '0' + n / 100
      and tens == '0' + n / 10 % 10
      and ones == '0' + n % 10
  } else {
    result.is_empty()
  }

  if number is some(value) { copy "#{value.zero_pad(3)}\n".bytes } else { [] }
}
