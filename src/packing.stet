// Splits the answer to a question into datagrams. A burst's datagrams are filled in ring.stet.

import ./terms { Line }

// Returns the lines in order, and begins a new datagram only when the next line doesn't fit.
pub fn pack(lines: [Line], size_limit: Int) -> List<List<u8>> {
  proved require every line in lines { line.size <= size_limit }
  claim every datagram in result { 0 < datagram.size <= size_limit }

  // Nothing is lost, added or reordered, and a datagram only ends where a line does.
  claim result.flat_map(datagram => datagram) == lines.flat_map(line => line)
  claim every datagram in result { datagram.last() == '\n' }

  // No two neighbors would have fitted in one datagram.
  claim every i in 1..result.size { result[i - 1].size + result[i].size > size_limit }

  var datagrams = List<List<u8>>()
  for at, line in lines {
    invariant datagrams.flat_map(datagram => datagram) == lines[..at].flat_map(each => each)

    if edit datagrams.last() is some(last) and last.size + line.size <= size_limit {
      last.extend(line)
    } else {
      datagrams.push(line)
    }
  }

  datagrams
}
