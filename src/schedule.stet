// Decides which item to visit next, and knows when there's nothing left. Each starting point has a
// queue of its own, and the workers are shared among the queues.
import ./routes { Id }

// While an item waits or runs, it counts against one starting point.
pub type Stage = held | waiting(start: Id) | running(start: Id) | done

// An item that moves to another starting point, or is started out of turn, leaves its entry in this
// queue, to be skipped later.
type Share { queue: Deque<Id> = Deque(), running: Size = 0 }

pub type Schedule {
  pub readonly stages: List<Stage> = [],
  shares: List<Share>,
  turns: Deque<Id> = Deque(),  // the starting points whose queues aren't empty, in order of turn
  waiting: Size = 0,
  running: Size = 0,
}
  claim @waiting == @stages.count(stage => stage is :waiting(_))
  claim @running == @stages.count(stage => stage is :running(_))

  claim every start, share in @shares { share.running == workers_of(@stages, start) }

  // No waiting item is forgotten: it's in a queue, and that queue has a turn coming.
  claim are_queued(@stages, @shares)
  claim have_turns(@shares, @turns.items())

  // Queues hold only known items, and a starting point has one turn coming at most.
  claim are_known(@stages, @shares)
  claim every start, share in @shares {
    @turns.items().count_of(start) == if share.queue.is_empty() { 0 } else { 1 }
  }

pub spec fn Schedule.start_count(self) -> Int { @shares.size }

// How many other starting points have their turns before this one's.
pub spec fn Schedule.turns_ahead(self, start: Id) -> Int { place_of(@turns.items(), start) }

// However long the other queues are, each has one turn at most before a waiting item's does. With
// the claims on `start_next`, a starting point that has no worker never waits for their backlogs.
pub proof fn backlogs_do_not_count(schedule: Schedule, id: Id) {
  claim if schedule.stages.get(id) is some(:waiting(start)) {
    schedule.turns_ahead(start) < schedule.start_count()
  }

  spec turns = schedule.turns.items()
  prove every later in 0..turns.size {
    every earlier in 0..later { turns[earlier] != turns[later] }
  } by {
    if turns[earlier] == turns[later] { count_of_repeated(turns, earlier, later) }
  }

  pigeonhole_in_range(turns, start => start, 0, schedule.shares.size)
}

spec fn place_of(turns: [Id], start: Id) -> Int {
  claim 0 <= result <= turns.size and (result == turns.size or turns[result] == start)
  claim every at in 0..result { turns[at] != start }

  turns.find_where(each => each == start) else turns.size
}

proof fn place_after_removal(turns: [Id], turn: Int, start: Id) {
  require 0 <= turn < turns.size and turns[turn] != start and turns.has(start)
  claim place_of(turns.without(turn), start)
    == place_of(turns, start) - if turn < place_of(turns, start) { 1 } else { 0 }
}

proof fn place_after_push(turns: [Id], last: Id, start: Id) {
  require turns.has(start)
  claim place_of(turns + [last], start) == place_of(turns, start)
}

spec fn are_known(stages: [Stage], shares: [Share]) -> Bool {
  (every share in shares {
    every id in share.queue.items() { id < stages.size }
  })
    and every stage in stages {
      if stage is :running(start) { start < shares.size }
    }
}

spec fn are_queued(stages: [Stage], shares: [Share]) -> Bool {
  every id, stage in stages {
    if stage is :waiting(start) { start < shares.size and shares[start].queue.items().has(id) }
  }
}

spec fn have_turns(shares: [Share], turns: [Id]) -> Bool {
  (every start in turns { start < shares.size })
    and every start, share in shares { share.queue.is_empty() or turns.has(start) }
}

pub spec fn workers_of(stages: [Stage], start: Int) -> Int {
  stages.count(stage => stage is :running(owner) and owner == start)
}

// Only this item's stage may differ.
pub spec fn only_changes(id: Id, stages: [Stage], before: [Stage]) -> Bool {
  stages.size == before.size
    and every other in 0..stages.size { other == id or stages[other] == before[other] }
}

pub fn Schedule.new(start_count: Size) -> Schedule {
  claim result.stages.is_empty() and result.start_count() == start_count

  Schedule { shares: List.filled(start_count, Share {}) }
}

// Makes room for new items, which are held until they're queued.
pub fn Schedule.grow_to(edit self, item_count: Size) {
  claim @start_count() == old @start_count()
  claim every start: Id { @turns_ahead(start) == (old self).turns_ahead(start) }
  claim @stages.size == max(item_count, old @stages.size)
  claim every id, stage in @stages {
    stage == if id < old @stages.size { (old @stages)[id] } else { :held }
  }

  @stages.grow_to(item_count, :held)
}

// An empty queue isn't enough, since any reply that's still owed may bring more work.
pub fn Schedule.is_finished(self) -> Bool {
  claim result == every stage in @stages { stage is :held | :done }

  @waiting == 0 and @running == 0
}

pub fn Schedule.has_waiting(self) -> Bool {
  claim result == any stage in @stages { stage is :waiting(_) }

  @waiting > 0
}

// Queues an item for this starting point, or moves it there if it's waiting for another. Does
// nothing once the item has been handed out.
pub fn Schedule.enqueue(edit self, id: Id, start: Id) {
  proved require id < @stages.size and start < @start_count()
  claim never panics
  claim @start_count() == old @start_count()
  claim only_changes(id, @stages, old @stages)
  claim @stages[id] == match (old @stages)[id] {
    :held | :waiting(_) => :waiting(start)
    else => (old @stages)[id]
  }

  // New work never jumps ahead of a starting point that's already waiting.
  claim every stage in old @stages {
    if stage is :waiting(other) { @turns_ahead(other) == (old self).turns_ahead(other) }
  }

  match @stages[id] {
    :held => @waiting += 1
    :waiting(current) => if current == start { return }
    :running(_) | :done => return
  }

  @stages[id] = :waiting(start)
  if @shares[start].queue.is_empty() { @turns.push_back(start) }
  @shares[start].queue.push_back(id)
}

// Hands out a waiting item, if there is one. A reply for it is then owed.
pub fn Schedule.start_next(edit self) -> Id? {
  claim terminates
  claim never panics
  claim @start_count() == old @start_count()
  claim match result {
    some(id) => (old @stages)[id] is :waiting(start)
      and @stages[id] == :running(start)
      and only_changes(id, @stages, old @stages)
    none => @stages == old @stages and every stage in @stages { stage is not :waiting(_) }
  }

  // No starting point that has work waiting has fewer workers than the one that's chosen.
  claim if result is some(id) and @stages[id] is :running(chosen) {
    every stage in old @stages {
      if stage is :waiting(other) {
        workers_of(old @stages, chosen) <= workers_of(old @stages, other)
      }
    }
  }

  // One that's passed over doesn't lose its place, and if it had as few workers, it moves up. So
  // one that has no worker can't be passed over for ever, even in a pool of one.
  claim if result is some(id) and @stages[id] is :running(chosen) {
    every stage in old @stages {
      if stage is :waiting(other) and other != chosen {
        is_tied = workers_of(old @stages, other) == workers_of(old @stages, chosen)
        @turns_ahead(other) <= (old self).turns_ahead(other) - if is_tied { 1 } else { 0 }
      }
    }
  }

  while @next_turn() is some(turn) {
    invariant every start, share in @shares { share.running == workers_of(@stages, start) }
    invariant @stages == old @stages and @waiting == old @waiting and @running == old @running
    invariant are_queued(@stages, @shares) and have_turns(@shares, @turns.items())
    invariant are_known(@stages, @shares) and @shares.size == old @shares.size
    invariant every start, share in @shares {
      @turns.items().count_of(start) == if share.queue.is_empty() { 0 } else { 1 }
    }

    invariant every stage in @stages {
      if stage is :waiting(other) {
        place_of(@turns.items(), other) <= (old self).turns_ahead(other)
      }
    }

    decreases @shares.sum(share => share.queue.size)

    start = @turns[turn]
    spec turns = @turns.items()
    prove every stage in @stages {
      if stage is :waiting(other) and other != start {
        turns.has(other)
          and turns.without(turn).has(other)
          and place_of(turns.without(turn), other)
            == place_of(turns, other) - (if turn < place_of(turns, other) { 1 } else { 0 })
          and place_of(turns.without(turn) + [start], other) == place_of(turns.without(turn), other)
          and (turn < place_of(turns, other)
            or workers_of(@stages, start) < workers_of(@stages, other))
      }
    } by {
      if stage is :waiting(other) and other != start {
        place_after_removal(turns, turn, other)
        place_after_push(turns.without(turn), start, other)
      }
    }

    edit share = @shares[start]
    id = share.queue.pop_front() else panic("only a queue with entries has a turn")
    is_current = @stages[id] == :waiting(start)

    // Skipping an entry doesn't use up the turn.
    if is_current or share.queue.is_empty() { @turns.remove(turn) }
    if not is_current { continue }
    if not share.queue.is_empty() { @turns.push_back(start) }

    share.running += 1
    @stages[id] = :running(start)
    @waiting -= 1
    @running += 1
    return id
  }

  none
}

// Hands out this waiting item at once. It's for one that needs no worker, so it uses up no turn.
pub fn Schedule.start_out_of_turn(edit self, id: Id) {
  proved require @stages.get(id) is some(:waiting(_))
  claim never panics
  claim @start_count() == old @start_count()
  claim every start: Id { @turns_ahead(start) == (old self).turns_ahead(start) }
  claim (old @stages)[id] is :waiting(start) and @stages[id] == :running(start)
  claim only_changes(id, @stages, old @stages)

  :waiting(start) = @stages[id] else panic("only an item that's waiting can start")
  @shares[start].running += 1
  @stages[id] = :running(start)
  @waiting -= 1
  @running += 1
}

pub fn Schedule.finish(edit self, id: Id) {
  proved require @stages.get(id) is some(:running(_))
  claim never panics
  claim @start_count() == old @start_count()
  claim every start: Id { @turns_ahead(start) == (old self).turns_ahead(start) }
  claim (old @stages)[id] is :running(_) and @stages[id] is :done
  claim only_changes(id, @stages, old @stages)

  :running(start) = @stages[id] else panic("only an item that's running can finish")
  @stages[id] = :done
  @shares[start].running -= 1
  @running -= 1
}

// Returns the first position in `turns` whose starting point has the fewest workers. Taking turns
// alone would let a starting point with slow items collect all the workers.
fn Schedule.next_turn(self) -> Size? {
  claim (result is none) == @turns.is_empty()
  claim if result is some(chosen) {
    every start in @turns.items() { @shares[@turns[chosen]].running <= @shares[start].running }
  }

  claim if result is some(chosen) {
    every start in @turns.items()[..chosen] {
      @shares[@turns[chosen]].running < @shares[start].running
    }
  }

  if @turns.is_empty() { return none }
  var best = 0
  for turn in 0..@turns.size {
    workers = @shares[@turns[turn]].running

    // Stopping here bounds the search by the number of workers, and not of starting points.
    if workers == 0 { return turn }
    if workers < @shares[@turns[best]].running { best = turn }
  }

  best
}
