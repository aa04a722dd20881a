// Makes a schedule in which each starting point has these items waiting.
fn schedule_of(queues: [List<Id>]) -> Schedule {
  var schedule = Schedule.new(queues.size)
  schedule.grow_to(100)
  for start, queue in queues {
    for id in queue { schedule.enqueue(id, start) }
  }

  schedule
}

// Runs everything on one worker, and returns the order.
fn Schedule.drain(edit self) -> List<Id> {
  var order = List<Id>()
  while @start_next() is some(id) {
    order.push(id)
    @finish(id)
  }

  order
}

test "starting points take turns" {
  var schedule = schedule_of([[10, 11, 12, 13], [20], [30, 31]])
  expect schedule.drain() == [10, 20, 30, 11, 31, 12, 13]
}

test "a starting point with slow items doesn't collect the workers" {
  var schedule = schedule_of([[10, 11, 12], [20, 21, 22]])
  expect schedule.start_next() == 10
  for id in 20..=22 {
    expect schedule.start_next() == id
    schedule.finish(id)
  }

  // Once nobody else has work, it may have them all.
  expect schedule.start_next() == 11 and schedule.start_next() == 12
}

test "an item that moves to another starting point skips the first one's backlog, and runs once" {
  var schedule = schedule_of([[10, 11, 12, 13, 14], []])
  schedule.enqueue(13, 1)
  expect schedule.drain() == [10, 13, 11, 12, 14]
}

test "an item isn't queued again while it runs, or after" {
  var schedule = schedule_of([[10], []])
  expect schedule.start_next() == 10
  schedule.enqueue(10, 1)
  expect schedule.start_next() is none
  schedule.finish(10)
  schedule.enqueue(10, 0)
  expect schedule.start_next() is none
}

test "it isn't finished while an item waits or a reply is owed" {
  var schedule = schedule_of([[10]])
  expect not schedule.is_finished()
  expect schedule.start_next() == 10 and not schedule.is_finished()
  schedule.finish(10)
  expect schedule.is_finished()
}

type SmallId = Int where 0 <= it < 12
type StartId = Int where 0 <= it < 3
type Step = enqueue(SmallId, StartId) | start | finish(SmallId)

test "a worker goes to a starting point that has the fewest, and none waits for ever" (
  steps: List<Step>,
) {
  var schedule = schedule_of([[], [], []]), passed_over = [0; 3]
  for step in steps {
    before = copy schedule.stages
    match step {
      :enqueue(id, start) => schedule.enqueue(id, start)
      :finish(id) => if before[id] is :running(_) { schedule.finish(id) }
      :start => {
        id = schedule.start_next() else {
          expect not before.any(stage => stage is :waiting(_))
          continue
        }

        :waiting(chosen) = before[id] else panic("it wasn't waiting")
        for other in 0..3 {
          workers = before.count(stage => stage == :running(other))
          has_work = before.has(:waiting(other))
          if has_work {
            expect before.count(stage => stage == :running(chosen)) <= workers
          }

          // One that has work and no worker waits for each of the other two at most once.
          is_passed_over = has_work and workers == 0 and other != chosen
          passed_over[other] = if is_passed_over { passed_over[other] + 1 } else { 0 }
          expect passed_over[other] <= 2
        }
      }
    }

    for start in 0..3 {
      if not schedule.stages.has(:waiting(start)) { passed_over[start] = 0 }
    }
  }
}
