// The worker processes. One loop reads and writes all of their pipes, and never blocks on any one
// of them. A worker is given one item at a time, so the backlog stays in this process and out of
// the pipes, and a worker can always finish writing its reply.
import children
import exec
import streams
import system
import tasks
import ./crawl { Visit }
import ./programs { Program }
import ./protocol
import ./routes { Id }

// How long a worker has to exit, once its input is closed or it's sent SIGTERM.
const grace = 2s

const unasked: Fault = :misbehaved("replied without being asked")

pub type WorkerCount = Int where it >= 1

pub data Options { program: Program, max_workers: WorkerCount, time_limit: Duration }

// An item that was assigned, and what came of it.
pub data Answer { id: Id, item: Text, visit: Visit }

type Try = first | second | second_on_used_worker
type Job { id: Id, item: Text, attempt: Try }

// An item that's waiting for its second try. It becomes a job again when a worker is found for it.
type Retry { id: Id, item: Text }

// A late worker's reply still counts. Nothing is used that a worker says after it has misbehaved.
type Fault = late | misbehaved(Text)

type Worker {
  lines: streams.LineReader,
  job: Job? = none,       // what it owes a reply for
  waited: Duration = 0s,  // how long the pool has waited for that reply
  fault: Fault? = none,   // why it's being stopped
}

// A worker's key is never used again.
pub type Pool {
  options: Options,
  processes: children.Children<Int>,
  workers: Map<Int, Worker> = Map(),
  last_key: Int = 0,
  retries: List<Retry> = [],  // oldest first
  is_short: Bool = false,     // the last start failed, and no worker has exited since
  has_warned: Bool = false,   // about a failed start
}
  claim every key, _ in @workers { key <= @last_key }
  claim @workers.size <= @options.max_workers
  claim not (@is_short and @workers.is_empty())

// How many times the pool holds this item, under this name. It's held by a worker that owes a
// reply, even one that's being stopped, or else it's waiting for its second try.
pub spec fn Pool.holders(self, id: Id, item: Str) -> Int {
  opaque

  claim result >= 0

  @workers.count((_, worker) => is_for(worker.job, id, item))
    + @retries.count(retry => retry.id == id and retry.item == item)
}

spec fn is_for(job: Job?, id: Id, item: Str) -> Bool {
  job is some(held) and held.id == id and held.item == item
}

pub spec fn Pool.holds_nothing(self) -> Bool {
  every id: Id {
    every item: Text { @holders(id, item) == 0 }
  }
}

pub spec fn Pool.has_no_workers(self) -> Bool { @workers.is_empty() }

pub spec fn Pool.has_retries(self) -> Bool { not @retries.is_empty() }

pub spec fn Pool.has_idle_worker(self) -> Bool {
  any _, worker in @workers { worker.job is none and worker.fault is none }
}

// Every worker is busy, and there are as many as were asked for or as could be started.
pub spec fn Pool.is_full(self) -> Bool {
  not @has_idle_worker() and (@workers.size == @options.max_workers or @is_short)
}

// It's a failure, or else what was read from a reply about that same item.
spec fn is_genuine(answer: Answer) -> Bool {
  is_worker_failure(answer.visit) or any protocol.decode_reply(item, _) returned visit {
    item == answer.item and identical(visit, answer.visit)
  }
}

spec fn is_worker_failure(visit: Visit) -> Bool {
  visit.outcome is :error(_) and visit.next.is_empty()
}

// Some worker owes a reply or is being stopped, so there's news to wait for.
pub spec fn Pool.expects_news(self) -> Bool {
  any _, worker in @workers { worker.job is not none or worker.fault is not none }
}

pub proof fn a_holder_owes_news(pool: Pool, id: Id, item: Str) {
  claim if pool.holders(id, item) > 0 { pool.expects_news() or pool.has_retries() }
}

pub proof fn a_full_pool_expects_news(pool: Pool) {
  claim if pool.is_full() { pool.expects_news() }
}

// The pool holds just what it did before, and this item too.
pub spec fn Pool.has_taken(self, before: Pool, new_id: Id, new_item: Str) -> Bool {
  every id: Id {
    every item: Text {
      @holders(id, item)
        == before.holders(id, item) + if id == new_id and item == new_item { 1 } else { 0 }
    }
  }
}

// The pool holds just what it did before, apart from the item that was answered, if any.
pub spec fn Pool.has_given_up(self, before: Pool, answer: Answer?) -> Bool {
  every id: Id {
    every item: Text {
      is_answered = answer is some(given) and given.id == id and given.item == item
      @holders(id, item) == before.holders(id, item) - if is_answered { 1 } else { 0 }
    }
  }
}

// Workers are started as they're needed, and then kept.
pub fn Pool.new(options: Options) -> Pool {
  claim result.holds_nothing()

  Pool { options, processes: children.Children<Int>.new(system.no_limit) }
}

// Gives the second tries to workers, for as long as there are any to be had.
pub fn Pool.send_retries(edit self) {
  claim @has_given_up(old self, none)
  claim if succeeds {
    not @has_retries() or @is_full()
  } else {
    @has_no_workers() and @has_retries()
  }

  while not @retries.is_empty() {
    invariant @has_given_up(old self, none)

    // A worker may be failing before it gets an item. A new one has no such history.
    started = @start_worker()
    key = started else @idle_worker() else return
    Retry { id, item } = @retries.remove(0)
    attempt: Try = if started is none { :second_on_used_worker } else { :second }
    @send(key, Job { id, item, attempt })
  }
}

// Returns whether a worker is free for a new item, and starts one if that's what it takes. After a
// failed start it doesn't try again until a worker has exited, since each attempt takes time.
pub fn Pool.make_room(edit self) -> Bool {
  proved require not @has_retries() or @is_full()
  claim @has_given_up(old self, none)
  claim if fails { @has_no_workers() }
  claim if succeeds {
    if result { @has_idle_worker() and not @has_retries() } else { @is_full() }
  }

  if @idle_worker() is not none { return true }
  not @is_short and @start_worker() is not none
}

pub fn Pool.assign(edit self, id: Id, item: Str) {
  // A new item never goes ahead of a second try.
  proved require @has_idle_worker() and not @has_retries()
  claim @has_taken(old self, id, item) and not @has_retries()

  key = @idle_worker() else panic("room was made")
  @send(key, Job { id, item, attempt: :first })
}

// Begins to stop the workers that are out of time. Then waits for news from any worker, or until
// the next is out of time. Only this wait counts against a worker, since no pipe is read or written
// between waits, and so it may be the one that's kept waiting.
pub fn Pool.wait(edit self) {
  proved require @expects_news()
  claim @has_given_up(old self, none)

  var patience = forever, late = List<Int>()
  for key, worker in @workers {
    if worker.job is none or worker.fault is not none { continue }
    left = @options.time_limit - worker.waited
    if left > 0s { patience = min(patience, left) } else { late.push(key) }
  }

  for key in late { @dismiss(key, :late) }

  began = Clock.monotonic()
  tasks.limit_waits(patience, () => @processes.wait())
  took = Clock.monotonic() - began
  for _, edit worker in @workers { worker.waited += took }
}

// Deals with the news until an item is answered, or returns none if the news runs out first. Each
// item that was assigned is returned exactly once, whatever its worker does.
pub fn Pool.next_answer(edit self) -> Answer? {
  claim @has_given_up(old self, result)
  claim if result is some(answer) { (old self).holders(answer.id, answer.item) > 0 }
  claim if result is some(answer) { is_genuine(answer) }

  while @processes.next() is some(event) {
    invariant @has_given_up(old self, none)

    answer = match take event {
      :output(key, bytes) => @read_reply(key, bytes, false)
      :exited(key, ended) => {
        last_reply = @read_reply(key, [], true)
        failure = @handle_exit(key, ended.status)
        last_reply else failure
      }
      :error(_, _) | :writable(_) => none
    }

    if answer is not none { return answer }
  }

  none
}

// Asks the workers to exit by closing their input, and stops any that don't. In a canceled task, it
// stops them all without asking.
pub fn Pool.shut_down(take self) {
  for key, _ in @workers {
    @processes.close(key)
    @processes.set_time_limit(key, grace)
  }

  while not @processes.is_empty() and not tasks.is_canceled() {
    @processes.wait()
    while @processes.next() is not none {}
  }

  @processes.stop_all()
}

fn Pool.idle_worker(self) -> Int? {
  claim if result is some(key) {
    @workers.get(key) is some(worker) and worker.job is none and worker.fault is none
  }

  claim if result is none {
    every _, worker in @workers { worker.job is not none or worker.fault is not none }
  }

  for key, worker in @workers {
    if worker.job is none and worker.fault is none { return key }
  }

  none
}

// Returns none if the pool has to make do with the workers that it has. Fails if it has none.
fn Pool.start_worker(edit self) -> Int? {
  claim @has_given_up(old self, none) and @retries == old @retries
  claim fails == (Program.start failed _ and (old @workers).is_empty())
  claim if succeeds and result is some(key) {
    @workers.get(key) is some(worker) and worker.job is none and worker.fault is none
  } else {
    identical(@workers, old @workers)
      and (@workers.size == @options.max_workers
        or (Program.start failed _ and (fails or @is_short)))
  }

  if @workers.size == @options.max_workers { return none }
  started = @options.program.start() catch e {
    if @workers.is_empty() { fail e }

    // Canceling the task also makes a start fail, which isn't worth reporting.
    if not @has_warned and not tasks.is_canceled() {
      Log.line("ripple: carrying on with fewer workers, as one can't be started: {e.reason}")
      @has_warned = true
    }

    @is_short = true
    return none
  }

  @last_key += 1
  if not @processes.add(@last_key, started, stop: exec.StopOptions { grace }) {
    panic("each key is new")
  }

  @workers[@last_key] = Worker { lines: streams.LineReader.new(system.no_limit) }
  @is_short = false
  @last_key
}

fn Pool.send(edit self, key: Int, take job: Job) {
  // A worker is never sent an item while it owes a reply.
  proved require @workers.get(key) is some(worker) and worker.job is none
  claim @has_taken(old self, old job.id, old job.item)

  match @processes.send(key, protocol.encode_request(job.item)) {
    :queued => {}
    :closed => @dismiss(key, :misbehaved("closed its input"))
    :full => panic("the queue has no limit")
  }

  @workers[key].waited = 0s
  @workers[key].job = job
}

// A reply may come in any number of pieces. `has_ended` says that there will be no more.
fn Pool.read_reply(edit self, key: Int, take bytes: List<u8>, has_ended: Bool) -> Answer? {
  claim @has_given_up(old self, result)
  claim if result is some(answer) { is_genuine(answer) }
  claim result is none or @workers.get(key) is some(worker) and worker.job is none

  if not @read_line(key, edit bytes, has_ended) { return none }
  answer = @accept_line(key, has_ended)

  // The worker owes nothing now, so one more line is enough to have it dismissed.
  if @read_line(key, edit bytes, has_ended) { @dismiss(key, unasked) }
  answer
}

// Takes the next whole line out of `bytes`, if there is one and the worker is still trusted.
fn Pool.read_line(edit self, key: Int, edit bytes: List<u8>, has_ended: Bool) -> Bool {
  claim @has_given_up(old self, none)

  edit worker = @workers[key]
  if worker.fault is some(:misbehaved(_)) { return false }
  worker.lines.next_from_buffer(edit bytes, has_ended) catch _ { panic("a line has no limit") }
}

// Takes the line that was just read as the worker's reply, or else dismisses the worker. A line
// that its exit may have cut off isn't held against it, since how it exited says more.
fn Pool.accept_line(edit self, key: Int, has_ended: Bool) -> Answer? {
  claim @has_given_up(old self, result)
  claim if result is some(answer) {
    is_genuine(answer) and @workers.get(key) is some(worker) and worker.job is none
  }

  edit worker = @workers[key]
  job = worker.job else {
    @dismiss(key, unasked)
    return none
  }

  visit = protocol.decode_reply(job.item, worker.lines.line()) catch e {
    if not has_ended { @dismiss(key, :misbehaved("sent a bad reply ({e.why})")) }
    return none
  }

  worker.job = none
  Answer { id: job.id, item: job.item, visit }
}

// Begins to stop a worker, which gets no more items. Its job is dealt with once it has exited.
fn Pool.dismiss(edit self, key: Int, take fault: Fault) {
  claim @has_given_up(old self, none)

  @workers[key].fault = fault
  @processes.stop(key)
}

// Queues the worker's item for its second try, or returns a failure if it has now had both.
fn Pool.handle_exit(edit self, key: Int, status: exec.ExitStatus) -> Answer? {
  claim if result is some(answer) { is_worker_failure(answer.visit) }
  claim @has_given_up(old self, result)
  claim if (old @workers).get(key) is some(worker) and worker.job is none { result is none }

  // Whatever it held is free now, so there may be room for another.
  claim not @is_short or Program.start failed _

  worker = @workers.swap_remove(key) else panic("a worker exits once")
  @is_short = false
  fault = describe_end(worker.fault, status)
  job = worker.job else {
    Log.line("ripple: an idle worker {system.unquoted_line(fault)}")
    return none
  }

  if job.attempt is :first {
    Log.line("ripple: trying {job.item} again, as its worker {system.unquoted_line(fault)}")
    @queue_retry(job)
    return none
  }

  if may_keep_its_try(job, status) and @repeat_second_try(job) { return none }
  Answer { id: job.id, item: job.item, visit: Visit { outcome: :error("the worker {fault}") } }
}

// A used worker that exits cleanly may have been about to, whatever item it was given.
fn may_keep_its_try(job: Job, status: exec.ExitStatus) -> Bool {
  job.attempt is :second_on_used_worker and status is :exited(0)
}

// In case the item was the cause after all, this never puts the last worker at risk. So it returns
// false unless two workers are left, or a new one can be started.
fn Pool.repeat_second_try(edit self, job: Job) -> Bool {
  claim if result { @has_taken(old self, job.id, job.item) } else { @has_given_up(old self, none) }

  if @workers.size > 1 {
    @queue_retry(job)
    return true
  }

  replacement = (@start_worker() catch _ { none }) else return false
  @send(replacement, Job { ..job, attempt: :second })
  true
}

fn Pool.queue_retry(edit self, job: Job) {
  claim @has_taken(old self, job.id, job.item)

  @retries.push(Retry { id: job.id, item: job.item })
}

// Why a worker ended, in words that follow "the worker". If the pool stopped it, the reason for
// that says more than how it exited.
fn describe_end(fault: Fault?, status: exec.ExitStatus) -> Text {
  match fault {
    some(:late) => "took too long"
    some(:misbehaved(how)) => how
    none => describe_status(status)
  }
}

fn describe_status(status: exec.ExitStatus) -> Text {
  match status {
    :exited(code) => "exited with code {code}"
    :killed(signal) => "was killed by signal {signal}"
    :needs_terminal => "needed the terminal"
    :timed_out | :too_large | :canceled => "was stopped"
    :not_runnable => "couldn't be run"
    :failed(cause) => "failed ({cause})"
  }
}
