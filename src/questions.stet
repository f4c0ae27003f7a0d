// Queues questions, and writes their answers on another thread, since a replay can take longer than
// the margin.
import cores
import net
import tasks
import ./broker { max_rings }
import ./answers { Snapshot }

// A developer may ask about every ring at once.
pub const max_pending = max_rings

const has_question = tasks.Notify.new()
pub const has_answer = tasks.Notify.new()

pub data Asked { address: net.Peer, snapshot: Snapshot }
pub data Answer { address: net.Peer, datagrams: List<List<u8>> }

pub shared port Questions = Queues { is_full, add_question, take_question, add_answer, take_answer }

pub type Queues { questions: Deque<Asked>, is_writing: Bool, answers: Deque<Answer> }

pub fn Queues.new() -> Queues {
  Queues { questions: Deque(), is_writing: false, answers: Deque() }
}

pub fn Queues.is_full(self) -> Bool {
  @questions.size + (if @is_writing { 1 } else { 0 }) + @answers.size >= max_pending
}

pub fn Queues.add_question(edit self, take asked: Asked) {
  @questions.push_back(asked)
  has_question.wake_all()
}

pub fn Queues.take_question(edit self) -> Asked? {
  asked = try @questions.pop_front()
  @is_writing = true
  asked
}

pub fn Queues.add_answer(edit self, take answer: Answer) {
  @is_writing = false
  @answers.push_back(answer)
  has_answer.wake_all()
}

pub fn Queues.take_answer(edit self) -> Answer? { @answers.pop_front() }

// Returns none if it's canceled. With only one CPU, the work is paused for other tasks instead.
fn write_on_helper_thread(snapshot: Snapshot) -> List<List<u8>>? {
  cores.compute(() => snapshot.write())
}

// Writes one answer at a time, in the order that they were asked for, until it's canceled.
pub fn run() {
  while has_question.wait_for_item(() => Questions.take_question()) is :ok(asked) {
    started = Clock.monotonic()
    datagrams = write_on_helper_thread(asked.snapshot) else return
    Questions.add_answer(Answer { address: asked.address, datagrams })

    // With only one CPU, a line of replays would take half the time from bursts and requests.
    if cores.count() == 1 { _ = tasks.sleep((Clock.monotonic() - started) * 4) }
  }
}
