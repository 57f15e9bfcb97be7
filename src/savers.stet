// The threads that save parcels. Any of them writes a parcel's drafts, and then one at a time
// delivers the parcels, in the order that they were sent.

import cores
import io
import tasks
import ./parcel { Parcel }

const job_added = tasks.Notify.new()
const delivered = tasks.Notify.new()

pub locked port Crew = cores.Crew<()>

pub locked port Post = Trays {
  send,
  dismiss,
  next_job,
  end_draft,
  end_delivery,
  under_way,
  failure,
  take_spares,
}

// Waits until no more than this many parcels are undelivered. A signal doesn't cut that short, but
// it does limit how long a delivery can take.
pub fn wait_until_at_most(max_left: Size) {
  _ = tasks.uncanceled(forever, () => delivered.wait_until(() => Post.under_way() <= max_left))
}

// One saver's work, until it's dismissed. After a signal, frames are saved for as long as cleanups
// may run, and the rest are reported.
pub fn run(folder: Path) {
  while take wait_for_job() is :ok(job) {
    match take job {
      :draft(number, full) => {
        var drafted = full
        as_cleanup(() => drafted.write_drafts(folder))
        Post.end_draft(number, drafted)
      }
      :deliver(drafted) => {
        var emptied = drafted, failure = Post.failure()
        as_cleanup(() => emptied.deliver(folder, edit failure))
        Post.end_delivery(emptied, failure)
      }
      :stop => return
    }
  }
}

fn wait_for_job() -> tasks.Next<Job> {
  tasks.uncanceled(forever, () => job_added.wait_for_item(() => Post.next_job()))
}

// Parcels are numbered from 0, as they're sent.
pub type Job = draft(Int, Parcel) | deliver(Parcel) | stop

// What the decoder and the savers share.
pub type Trays {
  jobs: Deque<Job> = Deque(),
  drafted: Map<Int, Parcel> = Map(),  // These are waiting for an earlier one.
  spares: List<Parcel> = [],
  sent_count: Int = 0,
  delivered_count: Int = 0,
  first_failure: io.Error? = none,
}

pub fn Trays.new() -> Trays { Trays {} }

// Returns an empty parcel in exchange.
fn Trays.send(edit self, take full: Parcel) -> Parcel {
  @jobs.push_back(:draft(@sent_count, full))
  @sent_count += 1
  job_added.wake_one()
  @spares.pop() else Parcel()
}

fn Trays.dismiss(edit self, saver_count: Size) {
  for _ in 0..saver_count { @jobs.push_back(:stop) }
  job_added.wake_all()
}

// A parcel whose turn has come goes first. The next one's turn comes when it has been delivered.
fn Trays.next_job(edit self) -> Job? {
  if @drafted.swap_remove(@delivered_count) is some(due) { return :deliver(due) }
  @jobs.pop_front()
}

fn Trays.end_draft(edit self, number: Int, take drafted: Parcel) { @drafted[number] = drafted }

fn Trays.end_delivery(edit self, take emptied: Parcel, take failure: io.Error?) {
  @spares.push(emptied)
  @first_failure = failure
  @delivered_count += 1
  delivered.wake_all()
}

fn Trays.under_way(self) -> Int { @sent_count - @delivered_count }
fn Trays.failure(self) -> io.Error? { @first_failure }
fn Trays.take_spares(edit self) -> List<Parcel> { replace(edit @spares, []) }
