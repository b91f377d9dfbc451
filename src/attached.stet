// A processor that another program single-steps, by lines on its standard input and output.
import codec
import exec
import net { Net }
import streams
import tasks
import ./machine { State }
import ./processor { Broken, Processor }
import ./protocol

const most_answer_bytes = 1 << 20  // It's about twice an answer that lists all of memory.
const most_bytes_quoted = 200

// Dropping it ends the program, and whatever that started.
pub type Attached {
  child: exec.Child,
  input: net.ConnId,
  output: net.ConnId,
  lines: streams.LineReader,
  timeout: Duration,
  unsent: Text = "",  // A load has no answer, so it goes out along with the next step.
}

pub fn Attached.start(program: Setting, timeout: Duration) -> Attached {
  options = exec.Start {
    input: :pipe,
    output: :pipe,
    error: :inherit,
    group: :tree(0s),
    input_permit: exec.any_input(),
  }

  child = match exec.start("{program}", options) {
    :started(started) => started
    :not_runnable => fail Broken { reason: "its program can't be run" }
    :failed(cause) => fail Broken { reason: "its program didn't start: {cause}" }
  }

  input = Exec.stream(child, :input) else panic("the input is a pipe")
  output = Exec.stream(child, :output) else panic("the output is a pipe")
  Attached {
    child,
    input,
    output,
    lines: streams.LineReader.new_fail_fast(most_answer_bytes),
    timeout,
  }
}

pub Attached is Processor {
  fn load(edit self, state: State) { @unsent = protocol.load_line(state) }

  fn step(edit self) -> Processor.step {
    has_answered = tasks.limit_waits(@timeout, () => {
      @input.add(replace(edit @unsent, "") + "step\n")
      @output.next_line(edit @lines)
    }) catch e {
      return :broken(match e.cause {
        :long_line(..) => "its answer is over {most_answer_bytes.with_commas()} bytes long"
        :gone => "it quit"
        else => "it didn't answer: {e}"
      })
    }

    if not has_answered { return :broken("it quit") }
    outcome = protocol.parse_outcome(@lines.line())
      else return :broken("its answer isn't a state: {quoted(@lines.line())}")

    :stepped(outcome)
  }

  // An answer doesn't say which step it's for. If the program gave one too many, each later one was
  // taken for the next step's, and the last is still unread.
  fn finish(edit self) -> Processor.finish {
    Net.close(@input)

    // It has answered every step, so it's free to end in any other way, or not to end at all.
    has_more = tasks.limit_waits(@timeout, () => @output.next_line(edit @lines)) catch _ { false }
    if has_more and protocol.parse_outcome(@lines.line()) is not none {
      return :broken("it gave more answers than steps")
    }

    :finished
  }
}

fn quoted(line: [u8]) -> Text {
  start = codec.escape_bytes(line.first_items(most_bytes_quoted))
  if line.size > most_bytes_quoted { "{start}..." } else { start }
}
