// All that is known about one opcode: the candidates that have survived every observation of it.
import ./family { Family }
import ./machine { Outcome, State }
import ./verdict { Verdict }
import ./vocabulary

// An observation that ruled something out.
pub data Clue { before: State, after: Outcome, survivors_left: Int }

pub type Study {
  pub readonly survivors: List<Family>,
  pub readonly survivor_count: Int,
  pub readonly observation_count: Int = 0,
  pub readonly clues: List<Clue> = [],
}

pub fn Study.new() -> Study {
  Study { survivors: copy vocabulary.families, survivor_count: count_members(vocabulary.families) }
}

fn count_members(families: [Family]) -> Int { families.sum(family => family.size()) }

pub fn Study.observe(edit self, before: State, after: Outcome) {
  @survivors = @survivors.filter_map(family => family.narrowed(before, after))
  @observation_count += 1
  survivors_left = count_members(@survivors)
  if survivors_left < @survivor_count { @clues.push(Clue { before, after, survivors_left }) }
  @survivor_count = survivors_left
}

pub fn Study.verdict(self) -> Verdict {
  match @survivors {
    [] => :unexplained
    [family] if family.size() == 1 => :explained(family.first_member())
    else => :ambiguous(@survivors)
  }
}
