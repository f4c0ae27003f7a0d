// Writes reports on another thread, since a replay can take longer than the margin. Tries and plans
// count as reports here.
import cores
import net
import tasks
import ./broker { max_rings }
import ./report { Snapshot }

// A developer may ask about every ring at once.
pub const max_pending = max_rings

const has_job = tasks.Notify.new()
pub const has_finished = tasks.Notify.new()

pub data Job { address: net.Peer, snapshot: Snapshot }
pub data Finished { address: net.Peer, datagrams: List<List<u8>> }

pub shared port Reports = Queues { is_full, add, take_job, finish, take_finished }

pub type Queues { jobs: Deque<Job>, is_writing: Bool, finished: Deque<Finished> }

pub fn Queues.new() -> Queues {
  Queues { jobs: Deque(), is_writing: false, finished: Deque() }
}

pub fn Queues.is_full(self) -> Bool {
  @jobs.size + (if @is_writing { 1 } else { 0 }) + @finished.size >= max_pending
}

pub fn Queues.add(edit self, take job: Job) {
  @jobs.push_back(job)
  has_job.wake_all()
}

pub fn Queues.take_job(edit self) -> Job? {
  job = try @jobs.pop_front()
  @is_writing = true
  job
}

pub fn Queues.finish(edit self, take finished: Finished) {
  @is_writing = false
  @finished.push_back(finished)
  has_finished.wake_all()
}

pub fn Queues.take_finished(edit self) -> Finished? { @finished.pop_front() }

// Returns none if it's canceled. With only one CPU, the work is paused for other tasks instead.
fn write_on_helper_thread(snapshot: Snapshot) -> List<List<u8>>? {
  cores.compute(() => snapshot.write())
}

// Writes one report at a time, in the order that they were asked for, until it's canceled.
pub fn run() {
  while has_job.wait_for_item(() => Reports.take_job()) is :ok(job) {
    started = Clock.monotonic()
    datagrams = write_on_helper_thread(job.snapshot) else return
    Reports.finish(Finished { address: job.address, datagrams })

    // With only one CPU, a line of replays would take half the time from bursts and requests.
    if cores.count() == 1 { _ = tasks.sleep((Clock.monotonic() - started) * 4) }
  }
}
