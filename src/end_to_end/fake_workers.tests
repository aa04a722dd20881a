// Workers of the user's, for the simulated machine to run.
import error
import io
import json
import tasks

// Answers each request with the line that `reply_to` gives for its item. If that fails, the worker
// exits with code 1.
fn serve<E>(reply_to: fn(Str) -> Text fails E) -> u8 {
  io.each_stdin_line(line => {
    io.write_stdout(reply_to(json.parse(line).at("item").text()))
  }) catch _ {
    return 1
  }

  0
}

// With no result, it's a failure.
pub fn reply(item: Str, result: Int?, next: [Text]?) -> Text {
  var fields = json.object().text("item", item)
  fields = if result is some(n) { fields.int("result", n) } else { fields.text("error", "no") }
  if next is some(items) { fields = fields.texts("next", items) }
  fields.finish() + "\n"
}

// Item n refers to 2n and 2n + 1, and takes a second. The item "slow" takes a minute, and refers
// to 8.
pub fn numbers() -> u8 {
  serve(item => {
    _ = tasks.sleep(if item == "slow" { 1m } else { 1s })
    next: List<Text> = if item.to_int() is some(n) { ["{2 * n}", "{2 * n + 1}"] } else { ["8"] }
    reply(item, item.size, next)
  })
}

// Takes seven hours over each item.
pub fn patient() -> u8 {
  serve(item => {
    _ = tasks.sleep(7h)
    reply(item, 0, none)
  })
}

// "large" refers to 60 items, and "small" begins a chain of four. Each item takes a minute, and its
// result is when it was done.
pub fn lopsided(began: MonotonicTime) -> u8 {
  serve(item => {
    _ = tasks.sleep(1m)
    var next = List<Text>()
    if item == "large" { next = List.filled_by(60, n => "{n}") }
    if item.starts_with("small") and item != "small+++" { next = ["{item}+"] }
    reply(item, (Clock.monotonic() - began).seconds() / 60, next)
  })
}

// "r" refers to "slow" and "q0", and each q to the next, up to "q20". "slow" takes an hour and any
// other a second, and a result is how many seconds had passed.
pub fn chain(began: MonotonicTime) -> u8 {
  serve(item => {
    _ = tasks.sleep(if item == "slow" { 1h } else { 1s })
    var next: List<Text> = if item == "r" { ["slow", "q0"] } else { [] }
    if item.trim_prefix("q").to_int() is some(n) and n < 20 { next = ["q{n + 1}"] }
    reply(item, (Clock.monotonic() - began).seconds(), next)
  })
}

// How often each item has been asked for, and how many workers have started and died. The two
// workers below keep it.
pub data Tally { tries: Map<Text, Int> = Map(), started: Int = 0, died: Int = 0 }

pub shared port Tallies = Tally { note_start, note_try, note_death, take_all }

pub fn Tally.note_start(edit self) { @started += 1 }

// Returns which of the item's tries this is, counting from 1.
pub fn Tally.note_try(edit self, item: Str) -> Int {
  @tries.increment(item)
  @tries[item]
}

pub fn Tally.note_death(edit self) { @died += 1 }

pub fn Tally.take_all(edit self) -> Tally { replace(edit self, Tally {}) }

pub type Deaths = Int where 0 <= it <= 2
pub type Seconds = Int where 0 <= it <= 3
pub data Plan { deaths: Deaths, seconds: Seconds }

// Item n refers to 2n and 2n + 1, and its plan says how long it takes and how many workers it
// kills.
pub fn planned(plans: [Plan; 7]) -> u8 {
  Tallies.note_start()
  serve(item => {
    n = item.to_int() else panic("each item is a number")
    _ = tasks.sleep(plans[n - 1].seconds * 1s)
    if Tallies.note_try(item) <= plans[n - 1].deaths {
      Tallies.note_death()
      fail error.other("it dies")
    }

    reply(item, n, ["{2 * n}", "{2 * n + 1}"])
  })
}

// Replies with what's in the item's file.
pub fn scripted() -> u8 {
  serve(item => {
    _ = Tallies.note_try(item)
    io.read_text("replies/{item}")
  })
}
