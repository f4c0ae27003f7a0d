// All of the broker's state: the rings, and where each one is.
import ./protocol { Refusal }
import ./terms { Name, SizeLimit }

pub const max_rings = 256

type Client<Address> { address: Address, size_limit: SizeLimit }

// `Address` is a net.Peer, except in tests, since only a socket can make one of those.
pub type Broker<Address: Key + Plain> { clients: Map<Name, Client<Address>> = Map() }

pub fn Broker.new<Address: Key + Plain>() -> Broker<Address> { Broker {} }

fn Broker.name_at(self, address: Address) -> Name? {
  for name, client in @clients {
    if client.address == address { return name }
  }

  none
}

// Adds a ring, or moves one that's known to a new address.
pub fn Broker.register(edit self, address: Address, name: Name, size_limit: SizeLimit)
    fails Refusal {
  if @name_at(address) is some(holder) and holder != name { fail :address_in_use }
  if edit @clients.get(name) is some(client) {
    // What's waiting might not fit another size.
    if client.size_limit != size_limit { fail :size_differs }
    client.address = address
  } else {
    if @clients.size >= max_rings { fail :too_many_rings }
    @clients[name] = Client { address, size_limit }
  }
}

pub fn Broker.forget(edit self, name: Name) { @clients.swap_remove(name) }
