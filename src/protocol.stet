// Reads requests. Each is one datagram, which holds one line.
import ./terms { DelayLimit, Keep, Line, Name, Rate, SizeLimit, Terms }

const max_pairs = 32

// What a developer may ask about a ring's recent traffic.
pub type Question =
  | report
  | trial(limits: Map<Name, DelayLimit>)
  | plan(rate: Rate, caps: Map<Name, DelayLimit>)

pub fn Question.topics(self) -> List<Name> {
  match self {
    :report => []
    :trial(limits) => limits.keys()
    :plan(_, caps) => caps.keys()
  }
}

pub type Request =
  | register(ring: Name, size_limit: SizeLimit)
  | forget(ring: Name)
  | subscribe(topic: Name, terms: Terms)
  | unsubscribe(topic: Name)
  | number(is_on: Bool)
  | publish(topic: Name, line: Line)
  | ask(ring: Name, question: Question)

// Each reply has to fit the smallest size limit that a ring can have.
pub table Refusal | reply: Str {
  bad_request     | "-bad request\n"
  no_such_ring    | "-no such ring\n"
  no_such_topic   | "-no such topic\n"
  not_a_ring      | "-not a ring\n"
  not_for_rings   | "-not for rings\n"
  address_in_use  | "-address in use\n"
  size_differs    | "-size differs\n"
  too_many_rings  | "-too many rings\n"
  too_many_topics | "-too many topics\n"
  too_large       | "-message too large\n"
  busy            | "-busy\n"
}

// Returns none if the datagram doesn't begin with a command. That gets no reply, since two servers
// that refused each other's refusals would never stop.
pub fn parse(datagram: [u8]) -> Request? fails Refusal {
  (command, rest) = without_line_ending(datagram).cut(' ')
  operands = rest else []
  request = match try command.utf8() {
    "ring" => parse_register(operands)
    "forget" => parse_name(operands).map(ring => Request.forget(ring))
    "sub" => parse_subscribe(operands)
    "unsub" => parse_name(operands).map(topic => Request.unsubscribe(topic))
    "number" => parse_number(operands)
    "pub" => parse_publish(operands)
    "report" => parse_name(operands).map(ring => Request.ask(ring, :report))
    "try" => parse_try(operands)
    "plan" => parse_plan(operands)
    else => return none
  }

  request else fail :bad_request
}

// A request may end with CR LF, but a CR at the end of a value is part of that value.
fn without_line_ending(request: [u8]) -> [u8] {
  line = request.strip_suffix("\n") else return request
  has_value = line.strip_prefix("pub ") is some(operands) and operands.has(' ')
  if has_value { line } else { line.strip_suffix("\r") else line }
}

// Stops at one word too many, since listing those of the longest request would hold up a burst.
fn split_words(text: [u8], max_words: Int) -> List<[u8]>? {
  var words = List<[u8]>()
  for word in text.split(' ') {
    if words.size >= max_words { return none }
    words.push(word)
  }

  words
}

fn parse_name(word: [u8]) -> Name? { Name.of(try word.utf8()) }

fn parse_limit(ms: [u8]) -> DelayLimit? { DelayLimit.of(Duration.from_ms(try ms.parse_digits(10))) }

fn parse_register(operands: [u8]) -> Request? {
  [ring, size] = (try split_words(operands, 2))[..] else return none
  :register(try parse_name(ring), try SizeLimit.of(try size.parse_digits(10)))
}

fn parse_subscribe(operands: [u8]) -> Request? {
  [topic, ms, keep] = (try split_words(operands, 3))[..] else return none
  limit = try parse_limit(ms)
  :subscribe(try parse_name(topic), Terms { limit, keep: try Keep.from_name(try keep.utf8()) })
}

fn parse_number(operands: [u8]) -> Request? {
  match try operands.utf8() {
    "on" => :number(true)
    "off" => :number(false)
    else => none
  }
}

// A ring gets the topic and the value just as they were published.
fn parse_publish(operands: [u8]) -> Request? {
  (topic, _) = operands.cut(' ')
  :publish(try parse_name(topic), try Line.of(concat([operands, "\n"])))
}

fn parse_try(operands: [u8]) -> Request? {
  (ring, pairs) = operands.cut(' ')
  :ask(try parse_name(ring), :trial(try parse_pairs(try pairs)))
}

fn parse_plan(operands: [u8]) -> Request? {
  (ring, rest) = operands.cut(' ')
  (rate, pairs) = (try rest).cut(' ')
  caps = if pairs is some(text) { try parse_pairs(text) } else { Map() }
  :ask(try parse_name(ring), :plan(try Rate.of(try rate.parse_digits(10)), caps))
}

// Reads at least one `TOPIC MS`, with no topic twice.
fn parse_pairs(pairs: [u8]) -> Map<Name, DelayLimit>? {
  words = try split_words(pairs, 2 * max_pairs)
  var limits = Map<Name, DelayLimit>()
  for pair in words.chunks(2) {
    [topic, ms] = pair else return none
    if limits.put(try parse_name(topic), try parse_limit(ms)) is not none { return none }
  }

  limits
}
