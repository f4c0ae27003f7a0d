type Count = Int where 0 <= it <= 200
type Step = push(Count) | pop(Count) | copy_it

test "a queue agrees with a plain list, and its copies stay as they were" (steps: List<Step>) {
  var queue = Queue.new<Int>(), model = List<Int>(), next = 0
  var copies = List<(Queue<Int>, List<Int>)>()
  for step in steps {
    match step {
      :push(count) => for _ in 0..count {
        queue.push_back(next)
        model.push(next)
        next += 1
      }
      :pop(count) => for _ in 0..count {
        expect queue.pop_front() == if model.is_empty() { none } else { model.remove(0) }
      }
      :copy_it => copies.push((queue, model))
    }

    expect queue.list() == model and queue.size == model.size and queue.last() == model.last()
  }

  for (earlier, items) in copies { expect earlier.list() == items }
}
