// The program that a run's workers are, and how to start one of them.
import exec
import streams
import system
import ./entries
import ./protocol
import ./roots { Root }
import ./worker

// A worker of the user's, as it was typed, or the built-in one.
pub type Program = given(system.Setting) | built_in(read Root)

pub data CannotStart { reason: LogLine }

// What a journal records as the source of this program's results.
pub fn Program.source(self) -> entries.Source {
  match self {
    :given(name) => :worker(copy Str(name))
    :built_in(root) => :root(root.full_path())
  }
}

// A worker of the user's has started once the system has run it, and the built-in one once it's
// ready for an item.
pub fn Program.start(self) -> exec.StartResult {
  match self {
    :given(name) => start_process("{name}")
    :built_in(root) => root.start_worker(command => start_built_in(command))
  }
}

fn start_process(command: exec.Command) -> exec.StartResult {
  start = exec.Start {
    input: :pipe,
    output: :pipe,
    error: :inherit,
    // Whatever a worker starts ends with it, and so can't hold its pipes open.
    group: :tree(0s),
    input_permit: exec.any_input(),
  }

  started = exec.start(command, start)
  match started {
    :started(_) => {}
    :not_runnable => fail CannotStart { reason: "it isn't a program" }
    :failed(cause) => fail CannotStart { reason: "{cause}" }
  }

  started
}

fn start_built_in(command: exec.Command) -> exec.StartResult {
  started = start_process(command)
  if started is :started(child) { check_is_ready(child) }
  started
}

// At the limit on processes, the built-in worker can be run and then be refused a thread. So this
// waits for it to answer one request, and drops the reply.
fn check_is_ready(child: exec.Child) {
  input = Exec.stream(child, :input) else panic("its input is a pipe")
  output = Exec.stream(child, :output) else panic("its output is a pipe")
  var lines = streams.LineReader.new(system.no_limit)
  has_replied = {
    input.add(protocol.encode_request(worker.probe))
    output.next_line(edit lines)
  } catch _ {
    false
  }

  if has_replied { return }

  // It has most likely exited, and otherwise this asks it to.
  Net.close(input)
  fail CannotStart {
    reason: match exec.wait_for_end(child) {
      :exited(code) => "it exited with code {code}"
      :killed(signal) => "it was killed by signal {signal}"
      :gone | :timed_out => "it didn't reply"
    },
  }
}
