import exec { FakeExec, FakeStreams, Script, ScriptStep, Scripts }
import io
import sim
import system { FakeDisk }
import ./machine { Memory, Registers }

with Exec, Scripts = FakeExec.new(), Net = FakeStreams.new()
with Fs, Disk, FileInfo, FileControl = FakeDisk.new()

const timeout = 10_500ms
const answer = "37 0 0 ff 0010 fffe 107"

// Something that a program does after its last answer.
type Parting = state | state_in_two_writes | remark | line_end | long_remark | pause | long_pause

fn Parting.steps(self) -> List<ScriptStep> {
  match self {
    :state => [:stdout(answer)]
    :state_in_two_writes => [:stdout(answer[..9]), :stdout("{answer[9..]} 80=37")]
    :remark => [:stdout("goodbye after 1 2 3 steps")]
    :line_end => [:stdout("\n")]
    :long_remark => [:stdout("z".repeat(most_answer_bytes - 5))]
    :pause => [:sleep(1s)]
    :long_pause => [:sleep(4s)]
  }
}

// Takes one step of a program that then follows the script. Returns whether the session ended well,
// and how long it took to end.
fn finish_after(ending: [ScriptStep], code: Int) -> (Bool, Duration) {
  steps: List<ScriptStep> = [:read_until("step\n"), :stdout("{answer}\n")]
  Exec.register("cpu", Script { steps: steps + ending, code })
  io.make_folders("out")
  var attached = Attached.start("cpu", "out", timeout)
  attached.load(State { registers: Registers {}, memory: Memory { pattern: [0] } })
  expect attached.step() is :stepped(_)
  start = Clock.monotonic()
  is_sound = attached.finish() is :finished
  (is_sound, Clock.monotonic() - start)
}

type Partings = List<Parting> where it.size <= 8

test "a program has until the timeout to exit, and fails just if it prints a state by then" (
  partings: Partings,
  waits_for_input_to_end: Bool,
  code: u8,
) {
  sim.set_max_delay(0ms)  // The wait is timed exactly.
  var ending: List<ScriptStep> = if waits_for_input_to_end { [:read_to_end] } else { [] }
  var taken = 0s, has_extra_answer = false
  for parting in partings {
    ending.append(parting.steps())
    if parting.steps() is [:sleep(time)] { taken += time }
    if parting is :state | :state_in_two_writes and taken < timeout { has_extra_answer = true }
  }

  expect finish_after(ending, code) == (not has_extra_answer, min(taken, timeout))
}
