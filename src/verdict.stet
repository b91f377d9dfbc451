// What is published about an opcode.
import ./instruction { Instruction }

pub type Verdict = explained(Instruction) | ambiguous(Rivals) | unexplained

// After only a few experiments there may be millions of survivors, so not all are always listed.
pub data Rivals { listed: List<Instruction>, has_more: Bool } where listed.size >= 2
