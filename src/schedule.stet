// Decides which item to visit next, and knows when there's nothing left. Each starting point has a
// queue of its own, and the workers are shared among the queues.
import ./routes { Id }

// While an item waits or runs, it counts against one starting point.
pub type Stage = held | waiting(start: Id) | running(start: Id) | done

// An item that moves to another starting point leaves its entry in this queue, to be skipped later.
type Share { queue: Deque<Id> = Deque(), running: Size = 0 }

pub type Schedule {
  pub readonly stages: List<Stage> = [],
  shares: List<Share>,
  turns: Deque<Id> = Deque(),  // the starting points whose queues aren't empty, in order of turn
  waiting: Size = 0,
  running: Size = 0,
}

pub fn Schedule.new(start_count: Size) -> Schedule {
  Schedule { shares: List.filled(start_count, Share {}) }
}

// Makes room for new items, which are held until they're queued.
pub fn Schedule.grow_to(edit self, item_count: Size) { @stages.grow_to(item_count, :held) }

// An empty queue isn't enough, since any reply that's still owed may bring more work.
pub fn Schedule.is_finished(self) -> Bool { @waiting == 0 and @running == 0 }

// Queues an item for this starting point, or moves it there if it's waiting for another. Does
// nothing once the item has been handed out.
pub fn Schedule.enqueue(edit self, id: Id, start: Id) {
  match @stages[id] {
    :held => @waiting += 1
    :waiting(current) => if current == start { return }
    :running(_) | :done => return
  }

  @stages[id] = :waiting(start)
  if @shares[start].queue.is_empty() { @turns.push_back(start) }
  @shares[start].queue.push_back(id)
}

// Hands out a waiting item, if there is one. A reply for it is then owed.
pub fn Schedule.start_next(edit self) -> Id? {
  while @next_turn() is some(turn) {
    start = @turns[turn]
    edit share = @shares[start]
    id = share.queue.pop_front() else panic("only a queue with entries has a turn")
    is_current = @stages[id] == :waiting(start)

    // Skipping an entry doesn't use up the turn.
    if is_current or share.queue.is_empty() { @turns.remove(turn) }
    if not is_current { continue }
    if not share.queue.is_empty() { @turns.push_back(start) }

    share.running += 1
    @stages[id] = :running(start)
    @waiting -= 1
    @running += 1
    return id
  }

  none
}

pub fn Schedule.finish(edit self, id: Id) {
  :running(start) = @stages[id] else panic("only an item that's running can finish")
  @stages[id] = :done
  @shares[start].running -= 1
  @running -= 1
}

// Returns the first position in `turns` whose starting point has the fewest workers. Taking turns
// alone would let a starting point with slow items collect all the workers.
fn Schedule.next_turn(self) -> Size? {
  if @turns.is_empty() { return none }
  var best = 0
  for turn in 0..@turns.size {
    workers = @shares[@turns[turn]].running

    // Stopping here bounds the search by the number of workers, and not of starting points.
    if workers == 0 { return turn }
    if workers < @shares[@turns[best]].running { best = turn }
  }

  best
}
