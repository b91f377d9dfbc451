// Writes the reference pages, as one Markdown document.
import ./family { Family }
import ./machine { Flag, Register, State }
import ./notation
import ./study { Clue, Study }
import ./synonyms
import ./trial { Trial }
import ./verdict { Survivors, Verdict }

const legend: Str = embed "legend.md"

// A page shows this many groups of survivors. The emulator's table has them all.
const most_families_shown = 6

pub fn write(studies: [Study], trial: Trial) -> Text uses nothing {
  verdicts = studies.map(study => study.verdict())
  var text =
    "# Processor reference\n\n{summary(studies, trial)}\n\n{opcode_map(verdicts)}\n{legend}"
  for opcode, study in studies {
    text.add("\n{page(u8(opcode), verdicts[opcode], study, trial.withdrawn.has(u8(opcode)))}")
  }

  text
}

pub fn summary(studies: [Study], trial: Trial) -> Text {
  var explained = 0, ambiguous = List<u8>(), unexplained = List<u8>(), lengths = List<Text>()
  for opcode, study in studies {
    match study.verdict() {
      :explained(_) => explained += 1
      :ambiguous(_) => ambiguous.push(u8(opcode))
      :unexplained => {
        unexplained.push(u8(opcode))
        if study.observed_length() is some(length) { lengths.push("{opcode.hex(2)}={length}") }
      }
    }
  }

  var lines: List<Text> = [
    "- Observed steps: {studies.sum(study => study.observation_count).with_commas()}",
    "- Explained: {explained}",
    "- Ambiguous: {counted(ambiguous)}",
    "- Unexplained: {counted(unexplained)}",
  ]

  if not lengths.is_empty() {
    lines.push("- Lengths of the unexplained: {lengths.join(" ")}")
  }

  if not trial.withdrawn.is_empty() {
    lines.push("- Withdrawn after failing in a program: {counted(trial.withdrawn)}")
  }

  tally = trial.last_round
  lines.push(
    if tally.programs == 0 {
      "- The emulator wasn't tested on any program."
    } else {
      "- The emulator matched the original on {tally.programs.with_noun("fresh program", "fresh programs")}: {tally.steps.with_noun("step", "steps")} of {tally.opcodes_run.size.with_noun("opcode", "opcodes")}."
    }
  )

  lines.join("\n")
}

fn counted(opcodes: [u8]) -> Text {
  if opcodes.is_empty() { "0" } else { "{opcodes.size} ({hex_bytes(opcodes)})" }
}

fn hex_bytes(bytes: [u8]) -> Text { bytes.map(byte => byte.hex(2)).join(" ") }

fn row(cells: [Text]) -> Text { "| {cells.join(" | ")} |\n" }
fn header(titles: [Text]) -> Text { "{row(titles)}{"|-".repeat(titles.size)}|\n" }

fn opcode_map(verdicts: [Verdict]) -> Text {
  var text = "## Opcode map\n\n" + header([""] + List.filled_by(8, column => "+{column}"))
  for start in 0..verdicts.size by 8 {
    links = List.filled_by(8, i => "[{title(verdicts[start + i])}](#opcode-{(start + i).hex(2)})")
    text.add(row(["**{start.hex(2)}**"] + links))
  }

  text
}

fn title(verdict: Verdict) -> Text {
  match verdict {
    :explained(instruction) => "`{notation.name(Family.of(instruction))}`"
    :ambiguous(_) => "*ambiguous*"
    :unexplained => "*unexplained*"
  }
}

fn page(opcode: u8, verdict: Verdict, study: Study, was_withdrawn: Bool) -> Text {
  observations = study.observation_count.with_noun("observation", "observations")
  body: Text = match verdict {
    :explained(instruction) => "{description(Family.of(instruction))}\n**Explained.** No other candidate agrees with the {observations} of it.\n"
    :ambiguous(survivors) => "**Ambiguous.** {study.survivor_count.with_commas()} candidates agree with the {observations} of it.\n{alternatives(survivors)}"
    :unexplained => {
      length_line = study.observed_length().map(length => "- Length: {length}\n\n") else ""
      how = if was_withdrawn {
        " It passed its experiments, and then failed in a program."
      } else {
        ""
      }

      "{length_line}**Unexplained.** No candidate agrees with the {observations} of it.{how}\n"
    }
  }

  "## Opcode {opcode.hex(2)}\n\n{body}\n{evidence(study.clues, verdict)}"
}

fn alternatives(survivors: Survivors) -> Text {
  var text = ""
  for family in survivors.first_items(most_families_shown) { text.add("\n{description(family)}") }
  left_out = survivors[min(most_families_shown, survivors.size)..].sum(family => family.size())
  if left_out > 0 {
    others: Text = if left_out == 1 { "one is" } else { "{left_out.with_commas()} are" }
    text.add("\nThe other {others} in the emulator's table.\n")
  }

  text
}

fn description(family: Family) -> Text {
  behavior = family.form.behavior
  bytes = ["opcode"] + notation.operand_bytes(family.form)
  caveat = if synonyms.shows_length(behavior) {
    ""
  } else {
    " (unused bytes after it wouldn't show)"
  }

  effects =
    family.rule_sets.map(set => set.rules().map(rule => notation.flag_effect(rule)).join(", *or* "))
  """
    ### `{notation.name(family)}`

    - Length: {bytes.size}{caveat}
    - Bytes: {bytes.join(", ")}
    - Operation: `{notation.meaning(behavior)}`

    {header(Flag.all.map(flag => "{flag.label}"))}{row(effects)}
    """
}

fn evidence(clues: [Clue], verdict: Verdict) -> Text {
  if clues.is_empty() { return "" }
  var text = header(["Bytes at PC", "Before", "Changes", "Candidates left"])
  for clue in clues {
    code = [clue.before.code(0), clue.before.code(1), clue.before.code(2)]
    text.add(row([
      "`{hex_bytes(code)}`",
      "`{shown_state(clue.before, verdict)}`",
      changes(clue),
      clue.survivors_left.with_commas(),
    ]))
  }

  text
}

// Only an explained opcode has one description to say which bytes of memory matter.
fn shown_state(state: State, verdict: Verdict) -> Text {
  var parts: List<Text> = [state.registers.summary()]
  if verdict is :explained(instruction) {
    for address in instruction.form.behavior.reads(state) {
      parts.push_unique(byte_in_memory(address, state.memory.read(address)))
    }
  }

  parts.join(" ")
}

fn byte_in_memory(address: u16, value: u8) -> Text { "[{address.hex(4)}]={value.hex(2)}" }

// A clue lists only the writes that changed something, as `learner.watch_step` claims.
fn changes(clue: Clue) -> Text {
  (before, after) = (clue.before.registers, clue.after.registers)
  var parts = List<Text>()
  for register in Register.all {
    if after.get(register) != before.get(register) {
      parts.push("{register.label}={after.get(register).hex(2)}")
    }
  }

  if after.sp != before.sp { parts.push("SP={after.sp.hex(4)}") }
  if after.pc != before.pc { parts.push("PC={after.pc.hex(4)}") }
  if after.flags != before.flags { parts.push("flags={after.flag_letters()}") }
  for write in clue.after.writes { parts.push(byte_in_memory(write.address, write.value)) }

  if parts.is_empty() { "none" } else { "`{parts.join(" ")}`" }
}
