// These tests run the real main on a simulated machine.
import server/scenarios { CommandResult, read_file, run_command, write_file }
import ./emulator { Table }

fn with_tool(scene: fn()) {
  scenarios.run(main, autostart: false, files: [("file", "")], scene)
}

const quick = "--experiments 100 --programs 20"

test "learn writes a manual and a table" with scenarios {
  with_tool(() => {
    result = run_command("learn out {quick}")
    expect result.exit_code == 0 and result.stderr == ""
    expect result.stdout.contains(
      "- Explained: 247\n- Ambiguous: 2 (98 ff)\n- Unexplained: 7 (07 0b 0f 60 61 62 63)\n"
    )
    expect read_file("out/manual.md") is some(text) and text.contains(result.stdout)
    table = json.decode<Table>(read_file("out/table.json") else panic("it was saved"))
    expect table.opcodes[0x98] is :ambiguous([family]) and family.size() == 48
  })
}

test "the seed decides the manual" with scenarios {
  with_tool(() => {
    for (folder, seed) in [("first", 5), ("again", 5), ("other", 6)] {
      expect run_command("learn {folder} --experiments 12 --programs 3 --seed {seed}").exit_code
        == 0
    }

    expect read_file("first/manual.md") == read_file("again/manual.md")
    expect read_file("first/table.json") == read_file("again/table.json")
    expect read_file("first/manual.md") != read_file("other/manual.md")
  })
}

test "a bad folder or option is refused" with scenarios {
  with_tool(() => {
    expect run_command("learn file/out").exit_code == 2
    expect run_command("learn out --experiments -1").exit_code == 2
    expect run_command("--help").stdout.contains("usage")
  })
}
