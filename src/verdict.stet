// What is published about an opcode.
import json { Json }
import ./family { Family, is_among }
import ./instruction { Instruction }

pub type Verdict = explained(Instruction) | ambiguous(Survivors) | unexplained
pub type Survivors = List<Family> where it.size > 0, "an ambiguous opcode needs survivors"

pub Verdict is Json

// Whether the verdict offers this as a description of its opcode.
pub spec fn Verdict.names(self, candidate: Instruction) -> Bool {
  match self {
    :explained(instruction) => candidate == instruction
    :ambiguous(survivors) => is_among(candidate, survivors)
    :unexplained => false
  }
}

pub spec fn Verdict.names_several(self) -> Bool {
  self is :ambiguous(survivors) and any rival: Instruction {
    is_among(rival, survivors) and rival != survivors[0].first_member()
  }
}
