// What is published about an opcode.
import json { Json }
import ./family { Family }
import ./instruction { Instruction }

pub type Verdict = explained(Instruction) | ambiguous(Survivors) | unexplained
pub type Survivors = List<Family> where it.size > 0, "an ambiguous opcode needs survivors"

pub Verdict is Json
