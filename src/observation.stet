// Whether a prediction is what the processor did.
import ./instruction { Effect }
import ./machine { Memory, Outcome, State, Write }

must not panic

// Checks every register and flag, and every byte of memory.
pub fn agrees(predicted: Effect, before: State, after: Outcome) -> Bool {
  claim result
    == (predicted.registers == after.registers and every address: u16 {
      predicted.byte_at(address, before.memory) == after.byte_at(address, before.memory)
    })

  predicted.registers.flags == after.registers.flags
    and agrees_but_for_flags(predicted, before, after)
}

pub inline fn agrees_but_for_flags(predicted: Effect, before: State, after: Outcome) -> Bool {
  predicted.registers.pc == after.registers.pc
    and predicted.registers.general == after.registers.general
    and predicted.registers.sp == after.registers.sp
    and leaves_same_memory(predicted, before.memory, after)
}

// Writing the value that's already there changes nothing, so the lists of writes may differ.
fn leaves_same_memory(predicted: Effect, memory: Memory, after: Outcome) -> Bool {
  is_same_after(predicted.first_write, predicted, memory, after)
    and is_same_after(predicted.second_write, predicted, memory, after)
    and after.writes.all(write => is_same_after(write, predicted, memory, after))
}

fn is_same_after(write: Write?, predicted: Effect, memory: Memory, after: Outcome) -> Bool {
  Write { address, .. } = write else return true
  predicted.byte_at(address, memory) == after.byte_at(address, memory)
}
