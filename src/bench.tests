// A test bench between the learner and a processor. It keeps its own record of all that passes, and
// can give the processor a fault.
import ./machine { Outcome, State }
import ./processor { Processor }

pub type Fault =
  | sound
  | warm(List<u8>)    // No single step can show this: once it's running, these opcodes clear A.
  | skips(u8)         // Nor this: once it's running, this opcode moves PC one byte further.
  | quits_after(Int)  // It answers this many steps.

// A state that was loaded, and the answer to each step that followed.
pub data Session { start: State, answers: List<Outcome> = [] }

pub data Bench { fault: Fault, sessions: List<Session> = [], state: State? = none, steps: Int = 0 }

pub Bench is Processor {
  fn load(edit self, state: State) {
    Processor.load(state)
    @state = state
    @sessions.push(Session { start: state })
  }

  fn step(edit self) -> Processor.step {
    if @fault == :quits_after(@steps) { return :broken("it quit") }
    :stepped(outcome) = Processor.step() else panic("the processor always answers")
    edit state = @state else panic("a state was loaded")
    edit answers = @sessions[@sessions.size - 1].answers
    var after: Outcome = outcome
    if not answers.is_empty() {
      if @fault is :warm(opcodes) and opcodes.has(state.opcode()) { after.registers.set(:a, 0) }
      if @fault == :skips(state.opcode()) { after.registers.pc +%= 1 }
    }

    advance(edit state, after)
    if after != outcome { Processor.load(state) }
    answers.push(after)
    @steps += 1
    :stepped(after)
  }

  fn finish(self) -> Processor.finish { :finished }
}

fn advance(edit state: State, after: Outcome) {
  state.registers = after.registers
  for write in after.writes { state.memory.write(write.address, write.value) }
}

// Passes on each step, along with the state that it started from.
pub fn Session.replay(self, visit: fn(State, Outcome)) {
  var state = copy @start
  for i, after in @answers {
    visit(state, after)
    if i < @answers.size - 1 { advance(edit state, after) }
  }
}

// An experiment's memory is a short pattern, and a program's is a long one.
pub fn Session.is_program(self) -> Bool { @start.memory.pattern.size > 256 }
