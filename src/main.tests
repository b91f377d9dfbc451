// These tests run the real main on a simulated machine.
import system { FakeDisk }
import server/scenarios { CommandResult, read_file, run_command, write_file }
import ./audit
import ./bench { Bench, Fault }
import ./emulator { Table }

fn with_tool(scene: fn()) {
  scenarios.run(main, autostart: false, files: [("file", "")], scene)
}

const quick = "--experiments 100 --programs 20"

test "learn writes a manual and a table" with scenarios {
  with_tool(() => {
    result = run_command("learn out {quick}")
    expect result.exit_code == 0 and result.stderr == ""
    expect result.stdout.contains(
      "- Explained: 248\n- Ambiguous: 2 (98 ff)\n- Unexplained: 6 (07 0f 60 61 62 63)\n"
    )
    expect read_file("out/manual.md") is some(text) and text.contains(result.stdout)
    table = json.decode<Table>(read_file("out/table.json") else panic("it was saved"))
    expect table.opcodes[0x98] is :ambiguous([family]) and family.size() == 48
  })
}

test "a short study has an exact summary" with scenarios {
  with_tool(() => {
    expect run_command("learn out --experiments 12 --programs 300 --seed 7").stdout.lines() == [
      "- Observed steps: 31,112",
      "- Explained: 246",
      "- Ambiguous: 4 (02 05 98 ff)",
      "- Unexplained: 6 (07 0f 60 61 62 63)",
      "- Lengths of the unexplained: 07=1 0f=1 60=2 61=2 62=2 63=2",
      "- The emulator matched the original on 297 fresh programs: 28,040 steps of 250 opcodes.",
    ]

    // MOV A, 2a; HALT
    write_file("last", [u8(0x40), 0x2a, 0x01])
    expect run_command("run out/table.json last --origin fffd") == CommandResult {
      stdout: "Halted after 2 steps\nA=2a B=00 X=00 Y=00 SP=0000 PC=ffff flags=----\n",
    }

    expect run_command("run out/table.json last --origin fffe").exit_code == 2
  })
}

test "the seed decides the manual" with scenarios {
  with_tool(() => {
    for (folder, seed) in [("first", 5), ("again", 5), ("other", 6)] {
      expect run_command("learn {folder} --experiments 12 --programs 3 --seed {seed}").exit_code
        == 0
    }

    expect read_file("first/manual.md") == read_file("again/manual.md")
    expect read_file("first/table.json") == read_file("again/table.json")
    expect read_file("first/manual.md") != read_file("other/manual.md")
  })
}

test "learn saves in a folder whose path ends with a dot" with scenarios {
  (folder, manual_file) =
    each(("out/.", "out/manual.md"), ("./.", "manual.md"), ("out//.", "out/manual.md"))
  with_tool(() => {
    result = run_command("learn {folder} --experiments 12 --programs 0")
    expect result.exit_code == 0 and result.stderr == ""
    expect read_file(manual_file) is some(text) and text.contains(result.stdout)
  })
}

test "a bad folder or option is refused" with scenarios {
  with_tool(() => {
    expect run_command("learn file/out").exit_code == 2
    expect run_command("learn out --experiments 0").exit_code == 2
    expect run_command("learn out --programs -1").exit_code == 2
    expect run_command("--help").stdout.contains("usage")
  })
}

// MOV B, 0a; ADD A, B; DJNZ B, back to the ADD; MOV [zp 80], A; HALT
const sum_to_ten: [u8; 8] = [0x41, 0x0a, 0x81, 0x11, 0xfd, 0x64, 0x80, 0x01]

test "run emulates a program from the learned table" with scenarios {
  with_tool(() => {
    expect run_command("learn out {quick}").exit_code == 0
    write_file("sum", sum_to_ten)
    expect run_command("run out/table.json sum --origin fff8") == CommandResult {
      stdout: "Halted after 23 steps\nA=37 B=00 X=00 Y=00 SP=0000 PC=ffff flags=----\n[0080]=37\n",
    }

    expect run_command("run out/table.json sum --steps 2") == CommandResult {
      exit_code: 1,
      stdout: "Still running after 2 steps\nA=0a B=0a X=00 Y=00 SP=0000 PC=0003 flags=----\n",
    }

    write_file("multiply", [u8(0x00), 0x0f])
    stopped = run_command("run out/table.json multiply")
    expect stopped.exit_code == 1
    expect stopped.stdout.starts_with("Stopped at unexplained opcode 0f after 1 step\n")

    expect run_command("run out/table.json sum --origin fff9") == CommandResult {
      exit_code: 2,
      stderr: "missing-manual: the program runs past the end of memory\n",
    }

    expect run_command("run out/table.json sum --origin 10000").exit_code == 2
  })
}

test "a damaged table is refused" with scenarios {
  set_time_limit(120s)
  form = `"form":{"behavior":"nothing","length":1}`
  last = each(
    "",
    `,{"ambiguous":[]}`,
    `,{"ambiguous":[{` + form + `,"rule_sets":[["set"],[],["set"],["set"]]}]}`,
    `,{"explained":{"form":{"behavior":"nothing","length":4}}}`,
    `,{"explained":{"form":{"behavior":{"unary":["clear",{"field":4}]},"length":2}}}`,
  )

  with_tool(() => {
    write_file("table", `{"opcodes":[` + List.filled(255, `"unexplained"`).join(",") + last + "]}")
    result = run_command("run table file")
    expect result.exit_code == 2
      and result.stderr.starts_with("missing-manual: the table isn't valid: ")
  })
}

fn table_text(opcodes: [Text]) -> Text { `{"opcodes":[` + opcodes.join(",\n") + "]}" }

test "a table that's an opcode short says how many it needs" with scenarios {
  with_tool(() => {
    write_file("table", table_text(List.filled(255, `"unexplained"`)))
    result = run_command("run table file")
    expect result.exit_code == 2 and result.stdout == "" and result.stderr.contains("256")
  })
}

test "run stops where a saved opcode's survivors disagree" with scenarios {
  kept = `"rule_sets":[["unchanged"],["unchanged"],["unchanged"],["unchanged"]]`
  inc_y = `{"form":{"behavior":{"unary":["increment",{"register":"y"}]},"length":1},`
  inc_xy = `{"form":{"behavior":{"increment_pair":{"high":"x","low":"y"}},"length":1},`
  var opcodes: List<Text> = List.filled(256, `"unexplained"`)
  opcodes[0] = `{"ambiguous":[` + inc_y + kept + "}," + inc_xy + kept + "}]}"
  with_tool(() => {
    write_file("table", table_text(opcodes))
    write_file("zero", [u8(0)])
    expect run_command("run table zero") == CommandResult {
      exit_code: 1,
      stdout: "Stopped at ambiguous opcode 00, whose survivors disagree here, after 255 steps\nA=00 B=00 X=00 Y=ff SP=0000 PC=00ff flags=----\n",
    }
  })
}

// The text is spelled out, since a table that a user has saved has to run in every later version.
fn saved_table(entries: [(Int, Str, Int, Str)]) -> Text {
  var opcodes: List<Text> = List.filled(256, `"unexplained"`)
  for (opcode, behavior, length, rules) in entries {
    form = `{"behavior":` + behavior + `,"length":` + "{length}}"
    opcodes[opcode] = `{"explained":{"form":` + form + `,"flag_rules":` + rules + "}}"
  }

  table_text(opcodes)
}

test "a saved table runs a program with calls, a stack and stores" with scenarios {
  kept = `["unchanged","unchanged","unchanged","unchanged"]`
  tested = `["zero","negative","unchanged","unchanged"]`
  table = saved_table([
    (0x01, `"halt"`, 1, kept),
    (0x06, `{"come_back":["always","full","low_first"]}`, 1, kept),
    (0x09, `{"call":["always",{"absolute":"low_first"},"full","low_first"]}`, 3, kept),
    (0x0c, `{"load_sp":"low_first"}`, 3, kept),
    (0x0e, `{"decrement_pair":{"high":"x","low":"y"}}`, 1, kept),
    (0x30, `{"push":["a","full"]}`, 1, kept),
    (0x35, `{"pop":["b","full"]}`, 1, kept),
    (0x40, `{"binary":["move",{"register":"a"},"first_byte"]}`, 2, tested),
    (0x42, `{"binary":["move",{"register":"x"},"first_byte"]}`, 2, tested),
    (0x43, `{"binary":["move",{"register":"y"},"first_byte"]}`, 2, tested),
    (0x64, `{"binary":["move",{"memory":{"zero_page":null}},{"place":{"register":"a"}}]}`, 2, kept),
    (
      0x70,
      `{"binary":["move",{"memory":{"absolute":["low_first","x"]}},{"place":{"register":"a"}}]}`,
      3,
      kept,
    ),
    (
      0x7a,
      `{"binary":["move",{"memory":{"pair":{"high":"x","low":"y"}}},{"place":{"register":"x"}}]}`,
      1,
      kept,
    ),
  ])

  program: List<u8> = [
    0x0c, 0x00, 0x10, 0x40, 0x21, 0x42, 0x03, 0x70, 0x00, 0x40, 0x09, 0x0f, 0x00, 0x01, 0x00, 0x30,
    0x35, 0x0e, 0x06,
  ]

  with_tool(() => {
    write_file("saved.json", table)
    write_file("saved.bin", program)
    expect run_command("run saved.json saved.bin") == CommandResult {
      stdout: "Halted after 10 steps\nA=21 B=21 X=02 Y=ff SP=1000 PC=000d flags=----\n[0ffd]=21\n[0ffe]=0d\n[4003]=21\n",
    }
  })
}

// `learn` doesn't give these operations these rules, but a hand could.
test "a rule for a byte or a sum isn't read as one for a word or a shift" with scenarios {
  rules = `["zero","negative","no_carry","overflow"]`
  (behavior, ending) = each(
    (`{"decrement_pair":{"high":"x","low":"y"}}`, "A=7f B=00 X=ff Y=ff SP=0000 PC=0005 flags=Z-C-"),
    (`{"load_sp":"low_first"}`, "A=7f B=00 X=00 Y=00 SP=8001 PC=0005 flags=Z-C-"),
    (
      `{"unary":["rotate_left",{"register":"a"}]}`,
      "A=fe B=00 X=00 Y=00 SP=0000 PC=0005 flags=-NC-",
    ),
  )

  load = `{"binary":["move",{"register":"a"},"first_byte"]}`
  with_tool(() => {
    write_file("table", saved_table([(0, load, 2, rules), (1, behavior, 3, rules)]))
    write_file("program", [u8(0), 0x7f, 1, 1, 0x80])
    expect run_command("run table program --steps 2").stdout
      == "Still running after 2 steps\n{ending}\n"
  })
}

// Learns the Wren on a bench, and saves in the folder out. Returns the bench, for its record.
fn learn_on_bench(fault: Fault, options: Learn) -> Bench {
  var bench = Bench { fault }
  io.make_folders("out")
  with Processor = Wren.new() {
    with Processor = edit bench { study_and_publish("out", options) }
  }

  bench
}

// Holds both files against the bench's record, and returns the manual.
fn audited_manual(fault: Fault, options: Learn) -> Text {
  bench = learn_on_bench(fault, options)
  text = io.read_text("out/manual.md")
  audit.expect_all_true(text, json.decode_strict<Table>(io.read("out/table.json")), bench.sessions)
  text
}

test "all that's published is true of what the processor did"
    with Fs, Disk, FileInfo, FileControl = FakeDisk.new() {
  set_time_limit(120s)

  // The fewer the experiments, the more is ambiguous.
  text =
    audited_manual(:sound, Learn { processor: none, experiments: each(3, 8, 100), programs: 40 })
  expect text.contains("- The emulator matched the original on ")
}

test "a description that a program refutes is in neither file"
    with Fs, Disk, FileInfo, FileControl = FakeDisk.new() {
  text = audited_manual(:warm([0x00]), Learn { processor: none, experiments: 100, programs: 40 })
  expect text.contains("- Withdrawn after failing in a program: 1 (00)\n")
  expect text.contains("- The emulator matched the original on 40 fresh programs: ")
  expect json.decode<Table>(io.read("out/table.json")).opcodes[0] == :unexplained
}

test "several descriptions can be withdrawn in one run"
    with Fs, Disk, FileInfo, FileControl = FakeDisk.new() {
  // Opcode ff is ambiguous until a program refutes it.
  fault = Fault.warm([0x02, 0x25, 0x81, 0xc1, 0xff])
  text = audited_manual(fault, Learn { processor: none, experiments: 100, programs: 40 })
  expect text.contains("- Withdrawn after failing in a program: 5 (02 25 81 c1 ff)\n")
  expect text.contains(": 02=1 07=1 0f=1 25=1 60=2 61=2 62=2 63=2 81=1 c1=1 ff=1\n- Withdrawn ")
}

test "a withdrawn opcode has no length if a program saw it move PC differently"
    with Fs, Disk, FileInfo, FileControl = FakeDisk.new() {
  text = audited_manual(:skips(0x40), Learn { processor: none, experiments: 100, programs: 40 })
  expect text.contains(": 07=1 0f=1 60=2 61=2 62=2 63=2\n- Withdrawn ")
  expect text.contains("- Withdrawn after failing in a program: 1 (40)\n")
  expect text.contains("## Opcode 40\n\n**Unexplained.** ")
}

test "a processor that quits, however late, leaves the old files as they were"
    with Fs, Disk, FileInfo, FileControl = FakeDisk.new() {
  options = Learn { processor: none, experiments: 20, programs: 5 }
  sound = learn_on_bench(:sound, options)
  for name in ["table.json", "manual.md"] { io.save("out/{name}", "old") }
  expect learn_on_bench(:quits_after(each(0, 1000, sound.steps - 1)), options) fails Broken { .. }
  expect io.read_text("out/table.json") == "old" and io.read_text("out/manual.md") == "old"
}

test "the options reach both the experiments and the programs"
    with Fs, Disk, FileInfo, FileControl = FakeDisk.new() {
  var programs = List<State>()
  for seed in [5, 6] {
    bench = learn_on_bench(:sound, Learn { processor: none, experiments: 100, programs: 3, seed })
    for opcode in [u8(0x81), 0x0f] {
      expect bench.sessions.count(session => session.start.opcode() == opcode) == 100
    }

    expect bench.sessions.count(session => session.is_program()) == 3
    programs.push(bench.sessions[bench.sessions.size - 1].start)
  }

  expect programs[0] != programs[1]
}
