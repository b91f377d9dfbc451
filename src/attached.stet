// A processor that another program single-steps, by lines on its standard input and output.
import codec
import exec
import net { Net }
import streams
import tasks
import ./machine { State }
import ./placement
import ./processor { Broken, Processor }
import ./protocol

const most_answer_bytes = 1 << 20  // It's about twice an answer that lists all of memory.
const most_bytes_quoted = 200

// Dropping it ends the program, and whatever that started.
pub type Attached {
  child: exec.Child,
  input: net.ConnId,
  output: net.ConnId,
  lines: streams.LineReader,
  timeout: Duration,
  unsent: Text = "",  // A load has no answer, so it goes out along with the next step.
}

// Where the program lies is the user's choice, so this is a bad option, and no failure of the
// processor.
pub data Misplaced { reason: Text }

pub fn Attached.start(program: Setting, folder: Setting, timeout: Duration) -> Attached {
  child = start_or_refuse(program, folder)
  input = Exec.stream(child, :input) else panic("the input is a pipe")
  output = Exec.stream(child, :output) else panic("the output is a pipe")
  Attached {
    child,
    input,
    output,
    lines: streams.LineReader.new_fail_fast(most_answer_bytes),
    timeout,
  }
}

// Every reason for refusing a program is here. The folder is the output folder.
fn start_or_refuse(program: Setting, folder: Setting) -> exec.Child {
  options = exec.Start {
    input: :pipe,
    output: :pipe,
    error: :inherit,
    group: :tree(0s),
    input_permit: exec.any_input(),
  }

  advice = "in the output folder, or is reached through it, so choose another folder"
  attempt: exec.StartResult = match placement.locate(program, folder) {
    :by_way_of_folder => fail Misplaced { reason: "{program} is {advice}" }
    :out_of_reach => :failed(:denied)
    :elsewhere => exec.start("{program}", options)
  }

  match take attempt {
    :started(child) => child
    :not_runnable => fail Broken { reason: "its program can't be run" }

    // The limits in package.stet deny a program in the same way as the system does.
    :failed(:denied) if not placement.is_plainly_not_executable(program) => fail Misplaced {
      reason: "either {program} isn't executable, or it's {advice}",
    }
    :failed(cause) => fail Broken { reason: "its program didn't start: {cause}" }
  }
}

pub Attached is Processor {
  fn load(edit self, state: State) { @unsent = protocol.load_line(state) }

  fn step(edit self) -> Processor.step {
    has_answered = tasks.limit_waits(@timeout, () => {
      @input.add(replace(edit @unsent, "") + "step\n")
      @output.next_line(edit @lines)
    }) catch e {
      return :broken(match e.cause {
        :long_line(..) => "its answer is over {most_answer_bytes.with_commas()} bytes long"
        :gone => "it quit"
        else => "it didn't answer: {e}"
      })
    }

    if not has_answered { return :broken("it quit") }
    outcome = protocol.parse_outcome(@lines.line())
      else return :broken("its answer isn't a state: {quoted(@lines.line())}")

    :stepped(outcome)
  }

  // An answer doesn't say which step it's for. If the program gave one too many, each later one was
  // taken for the next step's, and the last is still unread. Apart from that, the program is free
  // to print what it likes, and to end as it likes or not at all.
  fn finish(edit self) -> Processor.finish {
    Net.close(@input)
    var rest = LastOutput { window: read_ahead(edit @lines) }
    tasks.limit_waits(@timeout, () => {
      rest.drain(@output)
      _ = exec.wait_and_kill_leftovers(@child)
    })

    if rest.has_state() { :broken("it gave more answers than steps") } else { :finished }
  }
}

// What a program prints after its last answer. There may be no end to it, so only a window is kept.
type LastOutput { window: List<u8>, had_state: Bool = false }

// Reads until the output ends or the time is up.
fn LastOutput.drain(edit self, output: net.ConnId) {
  loop {
    match Net.read(output, edit @window, most_answer_bytes) {
      :ok(_) => if @window.size > 2 * most_answer_bytes { @slide_window() }
      :closed | :malformed | :timed_out | :canceled => return
    }
  }
}

// Searches the window before dropping its start, and keeps enough for a state that's been begun.
fn LastOutput.slide_window(edit self) {
  @had_state = @has_state()
  @window.remove_range(0, @window.size - most_answer_bytes)
}

fn LastOutput.has_state(self) -> Bool { @had_state or protocol.has_state(@window) }

// Returns the bytes that were read along with the last line, and come after it. A LineReader only
// gives them up as lines. So it's offered no new bytes, and is told that its input has ended, which
// makes it give up an unfinished line too. It can't be used after that.
fn read_ahead(edit lines: streams.LineReader) -> List<u8> {
  var bytes = List<u8>(), nothing_more = List<u8>()
  loop {
    has_line = lines.next_from_buffer(edit nothing_more, ended: true) catch _ {
      panic("one read is much shorter than the longest answer")
    }

    if not has_line { return bytes }
    bytes.extend(lines.line_with_ending())
  }
}

fn quoted(line: [u8]) -> Text {
  start = codec.escape_bytes(line.first_items(most_bytes_quoted))
  if line.size > most_bytes_quoted { "{start}..." } else { start }
}
