// The values that clients choose, and their ranges.

const max_name_size = 32

const name_characters =
  ascii_set_where(c => c is 'a'..='z' | 'A'..='Z' | '0'..='9' | '_' | '-' | '.' | '/')

pub const min_datagram_size = 20    // the payload of Bluetooth LE's smallest packet
pub const max_datagram_size = 1472  // the most that UDP carries in one Ethernet frame
pub const max_delay_limit = 24h

// The name of a ring or a topic. It can't begin with `+` or `-`, as a reply does.
pub type Name = Text where is_name(it)

// The most bytes that a ring accepts in one datagram.
pub type SizeLimit = Int where min_datagram_size <= it <= max_datagram_size

pub fn is_name(text: Str) -> Bool {
  1 <= text.size <= max_name_size and text[0] != '-' and text.bytes.all(c => name_characters.has(c))
}

// How long a message may wait.
pub type DelayLimit = Duration where 0s <= it <= max_delay_limit

// How long before its deadline a message is due, to allow for timers and for sending.
pub type Margin = Duration where 0s <= it <= max_delay_limit

// Whether a ring wants every message on a topic, or only the newest one that's waiting.
pub type Keep = all | latest

// What a ring asks for when it subscribes to a topic.
pub data Terms { limit: DelayLimit, keep: Keep }

// The wakeups an hour that a developer can afford.
pub type Rate = Int where 0 <= it <= 3_600_000

// A message as it's sent, or a line of an answer. Its only newline is its last byte.
pub type Line = List<u8> where it.size > 0 and it.find('\n') == it.size - 1
