// The threads that save parcels. Any of them writes a parcel's drafts, and then one at a time
// delivers the parcels, in the order that they were sent.

import cores
import tasks
import ./counter
import ./failure { Failure }
import ./parcel { Delivery, Parcel }

const job_added = tasks.Notify.new()
const delivered = tasks.Notify.new()

pub locked port Crew = cores.Crew<()>

pub locked port Post = Trays {
  send,
  dismiss,
  next_job,
  end_draft,
  end_delivery,
  under_way,
  failure,
  take_spares,
}

// Waits until no more than this many parcels are undelivered. A signal doesn't cut that short, but
// it does limit how long a delivery can take.
pub fn wait_until_at_most(max_left: Size) {
  _ = tasks.uncanceled(forever, () => delivered.wait_until(() => Post.under_way() <= max_left))
}

// One saver's work, until it's dismissed. After a signal, frames are saved for as long as the
// countdown allows, and the rest are reported.
pub fn run(folder: Path) {
  claim wait_for_job.calls.size == work_on.calls.size + 1

  while take wait_for_job() is :ok(job) {
    if job is :stop { return }
    work_on(job, folder)
  }
}

fn wait_for_job() -> tasks.Next<Job> {
  tasks.uncanceled(forever, () => job_added.wait_for_item(() => Post.next_job()))
}

fn work_on(take job: Job, folder: Path) {
  // A saver behaves as `Trays` expects. It hands back just the job that it took, when it's done.
  claim Post.end_draft.calls.size == Int(old job is :draft(_, _))
  claim Post.end_delivery.calls.size == Int(old job is :deliver(_))
  claim Parcel.deliver.calls.size == Int(old job is :deliver(_))
  claim before Post.end_draft(number, drafted) {
    old job is :draft(taken, full) and taken == number and full.load == drafted.load
  }

  claim before Parcel.deliver(due, _, failure) {
    old job is :deliver(taken) and taken.load == due.load and Post.failure returned failure
  }

  claim before Post.end_delivery(emptied, failure) {
    emptied.load.is_empty() and any Parcel.deliver(_, _, left) returned _ { left == failure }
  }

  match take job {
    :draft(number, full) => {
      var drafted = full
      tasks.uncanceled(forever, () => drafted.write_drafts(folder))
      Post.end_draft(number, drafted)
    }
    :deliver(drafted) => {
      var emptied = drafted, failure = Post.failure()
      emptied.deliver(folder, edit failure)
      Post.end_delivery(emptied, failure)
    }
    :stop => {}
  }
}

// Parcels are numbered from 0, as they're sent.
pub type Job = draft(Int, Parcel) | deliver(Parcel) | stop

pub type Spare = Parcel where it.is_empty()

// What the decoder and the savers share.
pub type Trays {
  waiting: Deque<Parcel> = Deque(),   // The last that were sent, which no saver has taken yet.
  drafted: Map<Int, Parcel> = Map(),  // These are waiting for an earlier one.
  spares: List<Spare> = [],
  sent_count: Size = 0,
  delivered_count: Size = 0,
  dismissed_count: Size = 0,  // How many savers have yet to be told to stop.
  first_failure: Failure? = none,
  record: ProofOnly<Record> = proof_only(Record {}),
}
  claim @record.sent.size == @sent_count, @waiting.size <= @sent_count
  claim every at, full in @waiting { full.load == @record.sent[@sent_count - @waiting.size + at] }
  // Parcels go out for delivery one at a time, each once, and in the order that they were sent.
  claim if @record.savers_behaved {
    @record.given.is_prefix_of(@record.sent)
      and 0
        <= @delivered_count
        <= @record.given.size
        <= min(@delivered_count + 1, @sent_count - @waiting.size)
  }
  // Any other parcel is waiting for a saver, or is with one, or is waiting for its turn.
  claim if @record.savers_behaved {
    every number: Int {
      Int(@record.drafting.has(number)) + Int(@drafted.has(number))
        == Int(@record.given.size <= number < @sent_count - @waiting.size)
    }
  }
  claim if @record.savers_behaved {
    every number, full in @drafted { @record.sent.get(number) == full.load }
  }

// What has passed through the trays, for claims.
spec data Record {
  sent: List<List<Delivery>> = [],
  given: List<List<Delivery>> = [],  // What has been given to a saver to deliver.
  drafting: SpecSet<Int> = SpecSet<Int>(),
  savers_behaved: Bool = true,  // Whether they've handed back only jobs that were out, and done.
}

pub fn Trays.new() -> Trays { Trays {} }

fn Trays.send(edit self, take full: Parcel) -> Spare {
  claim @record.sent == old @record.sent + [old full.load]

  @record = proof_only(Record { ..@record, sent: @record.sent + [full.load] })
  @waiting.push_back(full)
  @sent_count = counter.next(@sent_count)
  job_added.wake_one()
  @spares.pop() else Parcel()
}

fn Trays.dismiss(edit self, saver_count: Size) {
  @dismissed_count += saver_count
  job_added.wake_all()
}

// A parcel whose turn has come goes first. The next one's turn comes when it has been delivered.
fn Trays.next_job(edit self) -> Job? {
  claim @record.given
    == if result is some(:deliver(due)) {
      old @record.given + [due.load]
    } else {
      old @record.given
    }

  claim if result is some(:draft(number, full)) {
    @record.drafting.has(number) and @record.sent.get(number) == full.load
  }

  // A saver isn't left idle or told to stop while there's work that it could do.
  claim if result is none | some(:stop) {
    @waiting.is_empty() and not @drafted.has(@delivered_count)
  }

  if @drafted.swap_remove(@delivered_count) is some(due) {
    @record = proof_only(Record { ..@record, given: @record.given + [due.load] })
    return :deliver(due)
  }

  number = @sent_count - @waiting.size
  if @waiting.pop_front() is some(full) {
    @record = proof_only(Record { ..@record, drafting: @record.drafting.with_key(number) })
    return :draft(number, full)
  }

  @dismissed_count = try Size.of(@dismissed_count - 1)
  :stop
}

fn Trays.end_draft(edit self, number: Int, take drafted: Parcel) {
  spec is_due = @record.drafting.has(number) and @record.sent.get(number) == drafted.load
  @record = proof_only(
    Record {
      ..@record,
      drafting: @record.drafting.without(number),
      savers_behaved: @record.savers_behaved and is_due,
    }
  )
  @drafted[number] = drafted
}

fn Trays.end_delivery(edit self, take emptied: Spare, take failure: Failure?) {
  spec is_due = @delivered_count < @record.given.size
  @record = proof_only(Record { ..@record, savers_behaved: @record.savers_behaved and is_due })
  @spares.push(emptied)
  @first_failure = failure
  @delivered_count = counter.next(@delivered_count)
  delivered.wake_all()
}

fn Trays.under_way(self) -> Int {
  claim if result <= 0 and @record.savers_behaved { @record.given == @record.sent }

  @sent_count - @delivered_count
}

fn Trays.failure(self) -> Failure? { @first_failure }
fn Trays.take_spares(edit self) -> List<Spare> { replace(edit @spares, []) }
