// A queue that's cheap to copy, since the copies share all but its two ends.

// A copy takes a pointer for each chunk, and about a chunk's worth of items.
const chunk_size = 50

pub type Queue<T: Copy + Owned> {
  pub readonly size: Size,
  front: Deque<T>,
  middle: Deque<Frozen<Deque<T>>>,
  back: Deque<T>,
}
  claim @size == @items().size
  claim @size == 0 or not @back.is_empty()
  claim every chunk in @middle.items() { not chunk.value.is_empty() }

pub spec fn Queue.items(self) -> [T] {
  @front.items() + @middle.items().flat_map(chunk => chunk.value.items()) + @back.items()
}

pub fn Queue.new<T: Copy + Owned>() -> Queue<T> {
  claim result.size == 0

  Queue { size: 0, front: Deque(), middle: Deque(), back: Deque() }
}

pub fn Queue.last(self) -> read T? {
  claim if result is some(item) {
    @size > 0 and identical(item, @items()[@size - 1])
  } else {
    @size == 0
  }

  @back.last()
}

pub fn Queue.push_back(edit self, take item: T) {
  claim identical(@items(), (old self).items() + [old item])

  if @back.size >= chunk_size {
    @middle.push_back(Frozen.of(replace(edit @back, Deque())))
    @back.reserve(chunk_size)
  }

  @back.push_back(item)
  @size += 1
}

pub fn Queue.pop_front(edit self) -> T? {
  claim if result is some(item) {
    identical([item] + @items(), (old self).items())
  } else {
    @size == 0 and old @size == 0
  }

  if @size == 0 { return none }
  if @front.is_empty() and @middle.pop_front() is some(chunk) { @front = chunk.into_owned() }

  @size -= 1
  @front.pop_front() else @back.pop_front()
}

pub fn Queue.list(self) -> List<T> {
  claim identical(result, @items())

  middle = @middle.into_list().flat_map(chunk => chunk.value.into_list())
  @front.into_list() + middle + @back.into_list()
}
