// The worker processes. One loop reads and writes all of their pipes, and never blocks on any one
// of them. A worker is given one item at a time, so the backlog stays in this process and out of
// the pipes, and a worker can always finish writing its reply.
import children
import exec
import streams
import system
import tasks
import ./crawl { Visit }
import ./protocol
import ./routes { Id }

// How long a worker has to exit, once its input is closed or it's sent SIGTERM.
pub const grace = 2s

const unasked: Fault = :misbehaved("replied without being asked")

pub type WorkerCount = Int where it >= 1
pub data Options { command: exec.Command, max_workers: WorkerCount, time_limit: Duration }
pub data CannotStart { reason: LogLine }

// An item that was assigned, and what came of it.
pub data Answer { id: Id, item: Text, visit: Visit }

type Job { id: Id, item: Text, is_retry: Bool = false }

// A late worker's reply still counts. Nothing is used that a worker says after it has misbehaved.
type Fault = late | misbehaved(Text)

type Worker {
  lines: streams.LineReader,
  job: Job? = none,       // what it owes a reply for
  waited: Duration = 0s,  // how long the pool has waited for that reply
  fault: Fault? = none,   // why it's being stopped
}

// A worker's key is never used again.
pub type Pool {
  options: Options,
  processes: children.Children<Int>,
  workers: Map<Int, Worker> = Map(),
  last_key: Int = 0,
}
  claim every key, _ in @workers { key <= @last_key }
  claim @workers.size <= @options.max_workers

// How many workers owe a reply for this item, under this name. One that's being stopped counts.
pub spec fn Pool.holders(self, id: Id, item: Str) -> Int {
  opaque

  claim result >= 0

  @workers.count((_, worker) => is_for(worker.job, id, item))
}

spec fn is_for(job: Job?, id: Id, item: Str) -> Bool {
  job is some(held) and held.id == id and held.item == item
}

pub spec fn Pool.holds_nothing(self) -> Bool {
  every id: Id {
    every item: Text { @holders(id, item) == 0 }
  }
}

pub spec fn Pool.has_no_workers(self) -> Bool { @workers.is_empty() }

// It's a failure, or else what was read from a reply about that same item.
spec fn is_genuine(answer: Answer) -> Bool {
  is_worker_failure(answer.visit) or any protocol.decode_reply(item, _) returned visit {
    item == answer.item and identical(visit, answer.visit)
  }
}

spec fn is_worker_failure(visit: Visit) -> Bool {
  visit.outcome is :error(_) and visit.next.is_empty()
}

// Some worker owes a reply or is being stopped, so there's news to wait for.
pub spec fn Pool.expects_news(self) -> Bool {
  any _, worker in @workers { worker.job is not none or worker.fault is not none }
}

pub proof fn a_holder_owes_news(pool: Pool, id: Id, item: Str) {
  claim if pool.holders(id, item) > 0 { pool.expects_news() }
}

// The workers hold just what they did before, and this item too.
pub spec fn Pool.has_taken(self, before: Pool, new_id: Id, new_item: Str) -> Bool {
  every id: Id {
    every item: Text {
      @holders(id, item)
        == before.holders(id, item) + if id == new_id and item == new_item { 1 } else { 0 }
    }
  }
}

// The workers hold just what they did before, apart from the item that was answered, if any.
pub spec fn Pool.has_given_up(self, before: Pool, answer: Answer?) -> Bool {
  every id: Id {
    every item: Text {
      is_answered = answer is some(given) and given.id == id and given.item == item
      @holders(id, item) == before.holders(id, item) - if is_answered { 1 } else { 0 }
    }
  }
}

// Workers are started as they're needed, and then kept.
pub fn Pool.new(options: Options) -> Pool {
  claim result.holds_nothing()

  Pool { options, processes: children.Children<Int>.new(system.no_limit) }
}

pub fn Pool.has_room(self) -> Bool {
  claim result or @expects_news()
  claim result
    == (@workers.size < @options.max_workers
      or any _, worker in @workers { worker.job is none and worker.fault is none })

  @workers.size < @options.max_workers or @idle_worker() is not none
}

pub fn Pool.assign(edit self, id: Id, item: Str) {
  proved require @has_room()
  claim if succeeds { @has_taken(old self, id, item) }

  key = @idle_worker() else @start_worker()
  @send(key, Job { id, item })
}

// Begins to stop the workers that are out of time. Then waits for news from any worker, or until
// the next is out of time. Only this wait counts against a worker, since no pipe is read or written
// between waits, and so it may be the one that's kept waiting.
pub fn Pool.wait(edit self) {
  proved require @expects_news()
  claim @has_given_up(old self, none)

  var patience = forever, late = List<Int>()
  for key, worker in @workers {
    if worker.job is none or worker.fault is not none { continue }
    left = @options.time_limit - worker.waited
    if left > 0s { patience = min(patience, left) } else { late.push(key) }
  }

  for key in late { @dismiss(key, :late) }

  began = Clock.monotonic()
  tasks.limit_waits(patience, () => @processes.wait())
  took = Clock.monotonic() - began
  for _, edit worker in @workers { worker.waited += took }
}

// Deals with the news until an item is answered, or returns none if the news runs out first. Each
// item that was assigned is returned exactly once, whatever its worker does.
pub fn Pool.next_answer(edit self) -> Answer? {
  claim if succeeds { @has_given_up(old self, result) }
  claim if succeeds and result is some(answer) { (old self).holders(answer.id, answer.item) > 0 }
  claim if succeeds and result is some(answer) { is_genuine(answer) }

  // It only fails when it can't start a worker for a second try.
  claim if (old self).holds_nothing() { succeeds }

  while @processes.next() is some(event) {
    invariant @has_given_up(old self, none)

    answer = match take event {
      :output(key, bytes) => @read_reply(key, bytes, false)
      :exited(key, ended) => {
        last_reply = @read_reply(key, [], true)
        failure = @handle_exit(key, ended.status)
        last_reply else failure
      }
      :error(_, _) | :writable(_) => none
    }

    if answer is not none { return answer }
  }

  none
}

// Asks the workers to exit by closing their input, and stops any that don't. In a canceled task, it
// stops them all without asking.
pub fn Pool.shut_down(take self) {
  for key, _ in @workers {
    @processes.close(key)
    @processes.set_time_limit(key, grace)
  }

  while not @processes.is_empty() and not tasks.is_canceled() {
    @processes.wait()
    while @processes.next() is not none {}
  }

  @processes.stop_all()
}

fn Pool.idle_worker(self) -> Int? {
  claim if result is some(key) {
    @workers.get(key) is some(worker) and worker.job is none and worker.fault is none
  }

  claim if result is none {
    every _, worker in @workers { worker.job is not none or worker.fault is not none }
  }

  for key, worker in @workers {
    if worker.job is none and worker.fault is none { return key }
  }

  none
}

fn Pool.start_worker(edit self) -> Int {
  proved require @workers.size < @options.max_workers
  claim @has_given_up(old self, none)
  claim if succeeds { @workers.get(result) is some(worker) and worker.job is none }

  start = exec.Start {
    input: :pipe,
    output: :pipe,
    error: :inherit,
    // Whatever a worker starts ends with it, and so can't hold its pipes open.
    group: :tree(0s),
    input_permit: exec.any_input(),
  }

  started = exec.start(@options.command, start)
  match started {
    :started(_) => {}
    :not_runnable => fail CannotStart { reason: "it isn't a program" }
    :failed(cause) => fail CannotStart { reason: "{cause}" }
  }

  @last_key += 1
  if not @processes.add(@last_key, started, stop: exec.StopOptions { grace }) {
    panic("each key is new")
  }

  @workers[@last_key] = Worker { lines: streams.LineReader.new(system.no_limit) }
  @last_key
}

fn Pool.send(edit self, key: Int, take job: Job) {
  // A worker is never sent an item while it owes a reply.
  proved require @workers.get(key) is some(worker) and worker.job is none
  claim @has_taken(old self, old job.id, old job.item)

  match @processes.send(key, protocol.encode_request(job.item)) {
    :queued => {}
    :closed => @dismiss(key, :misbehaved("closed its input"))
    :full => panic("the queue has no limit")
  }

  @workers[key].waited = 0s
  @workers[key].job = job
}

// A reply may come in any number of pieces. `has_ended` says that there will be no more.
fn Pool.read_reply(edit self, key: Int, take bytes: List<u8>, has_ended: Bool) -> Answer? {
  claim @has_given_up(old self, result)
  claim if result is some(answer) { is_genuine(answer) }
  claim result is none or @workers.get(key) is some(worker) and worker.job is none

  if not @read_line(key, edit bytes, has_ended) { return none }
  answer = @accept_line(key, has_ended)

  // The worker owes nothing now, so one more line is enough to have it dismissed.
  if @read_line(key, edit bytes, has_ended) { @dismiss(key, unasked) }
  answer
}

// Takes the next whole line out of `bytes`, if there is one and the worker is still trusted.
fn Pool.read_line(edit self, key: Int, edit bytes: List<u8>, has_ended: Bool) -> Bool {
  claim @has_given_up(old self, none)

  edit worker = @workers[key]
  if worker.fault is some(:misbehaved(_)) { return false }
  worker.lines.next_from_buffer(edit bytes, has_ended) catch _ { panic("a line has no limit") }
}

// Takes the line that was just read as the worker's reply, or else dismisses the worker. A line
// that its exit may have cut off isn't held against it, since how it exited says more.
fn Pool.accept_line(edit self, key: Int, has_ended: Bool) -> Answer? {
  claim @has_given_up(old self, result)
  claim if result is some(answer) {
    is_genuine(answer) and @workers.get(key) is some(worker) and worker.job is none
  }

  edit worker = @workers[key]
  job = worker.job else {
    @dismiss(key, unasked)
    return none
  }

  visit = protocol.decode_reply(job.item, worker.lines.line()) catch e {
    if not has_ended { @dismiss(key, :misbehaved("sent a bad reply ({e.why})")) }
    return none
  }

  worker.job = none
  Answer { id: job.id, item: job.item, visit }
}

// Begins to stop a worker, which gets no more items. Its job is dealt with once it has exited.
fn Pool.dismiss(edit self, key: Int, take fault: Fault) {
  claim @has_given_up(old self, none)

  @workers[key].fault = fault
  @processes.stop(key)
}

// Returns a failure for the worker's item, if that has now had both of its tries.
fn Pool.handle_exit(edit self, key: Int, status: exec.ExitStatus) -> Answer? {
  claim if (old self).holds_nothing() { succeeds }
  claim if succeeds and result is some(answer) { is_worker_failure(answer.visit) }
  claim if succeeds { @has_given_up(old self, result) }
  claim if (old @workers).get(key) is some(worker) and worker.job is none {
    succeeds and result is none
  }

  worker = @workers.swap_remove(key) else panic("a worker exits once")
  fault: Text = match worker.fault {
    some(:late) => "took too long"
    some(:misbehaved(how)) => how
    none => describe(status)
  }

  job = worker.job else {
    Log.line("ripple: an idle worker {system.unquoted_line(fault)}")
    return none
  }

  prove (old self).holders(job.id, job.item) > 0
  if job.is_retry {
    return Answer {
      id: job.id,
      item: job.item,
      visit: Visit { outcome: :error("the worker {fault}") },
    }
  }

  // The worker may have been failing before it got this item. A new one has no such history.
  Log.line("ripple: trying {job.item} again, as its worker {system.unquoted_line(fault)}")
  replacement = @start_worker()
  @send(replacement, Job { ..job, is_retry: true })
  none
}

fn describe(status: exec.ExitStatus) -> Text {
  match status {
    :exited(code) => "exited with code {code}"
    :killed(signal) => "was killed by signal {signal}"
    :needs_terminal => "needed the terminal"
    :timed_out | :too_large | :canceled => "was stopped"
    :not_runnable => "couldn't be run"
    :failed(cause) => "failed ({cause})"
  }
}
