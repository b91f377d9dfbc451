// All that is known about one opcode: the candidates that have survived every observation of it.
import ./emulator { Table }
import ./family { Family, is_among }
import ./instruction { Instruction }
import ./machine { Outcome, State }
import ./observation { agrees }
import ./verdict { Verdict }
import ./vocabulary

const longest_length = 8

// An observation that ruled something out.
pub data Clue { before: State, after: Outcome, survivors_left: Int }

pub type Study {
  pub readonly survivors: List<Family>,
  pub readonly survivor_count: Int,
  pub readonly observation_count: Int = 0,
  pub readonly clues: List<Clue> = [],
  pc_move: u16? = none,  // How far PC moved forward, if that was the same in every observation.
  pub readonly history: ProofOnly<List<Observation>> = proof_only([]),
}
  // The survivors are exactly the candidates that agree with everything that was observed.
  claim every candidate: Instruction {
    is_among(candidate, @survivors) == fits(candidate, @history)
  }

  // The numbers on a page are those of the observations and of the survivors.
  claim @observation_count == @history.size
  claim @survivor_count == count_members(@survivors)
  claim every distance: u16 {
    (@pc_move == distance) == always_moves_pc(distance, @history)
  }

pub data Observation { before: State, after: Outcome }

pub spec fn fits(candidate: Instruction, history: [Observation]) -> Bool {
  is_among(candidate, vocabulary.families) and every seen in history {
    agrees(candidate.execute(seen.before), seen.before, seen.after)
  }
}

pub spec fn always_moves_pc(distance: u16, history: [Observation]) -> Bool {
  not history.is_empty() and every seen in history {
    seen.after.registers.pc == seen.before.registers.pc +% distance
  }
}

pub fn Study.new() -> Study {
  claim result.history.is_empty()

  Study { survivors: copy vocabulary.families, survivor_count: count_members(vocabulary.families) }
}

fn count_members(families: [Family]) -> Int { families.sum(family => family.size()) }

pub fn Study.observe(edit self, before: State, after: Outcome) {
  claim @history == old @history + [Observation { before, after }]

  @history = proof_only(@history + [Observation { before, after }])
  @survivors = @survivors.filter_map(family => family.narrowed(before, after))
  moved = after.registers.pc -% before.registers.pc
  @pc_move = if @observation_count == 0 or @pc_move == moved { moved } else { none }
  @observation_count += 1
  survivors_left = count_members(@survivors)
  if survivors_left < @survivor_count { @clues.push(Clue { before, after, survivors_left }) }
  @survivor_count = survivors_left
}

// The length that the observations show by themselves, for an opcode that no candidate describes.
pub fn Study.observed_length(self) -> u16? {
  claim every length: u16 {
    (result == length) == (1 <= length <= 8 and always_moves_pc(length, @history))
  }

  moved = try @pc_move
  if 1 <= moved <= longest_length { moved } else { none }
}

pub fn Study.verdict(self) -> Verdict {
  // What's published is all that fits and nothing else. So an explained opcode has no rival, and an
  // unexplained one has no candidate.
  claim every candidate: Instruction { result.names(candidate) == fits(candidate, @history) }

  // It's ambiguous only if two different candidates fit.
  claim if result is :ambiguous(survivors) {
    fits(survivors[0].first_member(), @history) and any rival: Instruction {
      rival != survivors[0].first_member() and fits(rival, @history)
    }
  }

  first = (@survivors.first() else return :unexplained).first_member()
  for family in @survivors {
    if family.rival_of(first) is not none { return :ambiguous(@survivors) }
  }

  :explained(first)
}

// The emulator's table, from a study of each opcode. It's both tested and published.
pub fn table_of(studies: [Study]) -> Table {
  claim every opcode, study in studies {
    every candidate: Instruction {
      result.opcodes[opcode].names(candidate) == fits(candidate, study.history)
    }
  }

  claim every verdict in result.opcodes {
    if verdict is :ambiguous(_) { verdict.names_several() }
  }

  Table { opcodes: studies.map(study => study.verdict()) }
}
