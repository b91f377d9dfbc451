// The lines that pass to and from a processor in another program. README.md describes them.
import codec
import ./machine { Outcome, Registers, State, Write }

must not panic

pub fn load_line(state: State) -> Text {
  "load {registers_text(state.registers)} {codec.hex(state.memory.pattern)}\n"
}

fn registers_text(registers: Registers) -> Text {
  [a, b, x, y] = registers.general
  [z, n, c, v] = registers.flags
  "{a.hex(2)} {b.hex(2)} {x.hex(2)} {y.hex(2)} {digit(z)}{digit(n)}{digit(c)}{digit(v)} {registers.sp.hex(4)} {registers.pc.hex(4)}"
}

fn digit(flag: Bool) -> Int {
  if flag { 1 } else { 0 }
}

// Reads an answer such as "01 02 03 04 1010 fffe 0100 0080=37".
pub fn parse_outcome(line: [u8]) -> Outcome? {
  words = line.words().list()
  [a, b, x, y, flags, sp, pc, ..] = words else return none
  [z, n, c, v] = flags else return none
  registers = Registers {
    general: [try parse_byte(a), try parse_byte(b), try parse_byte(x), try parse_byte(y)],
    flags: [try parse_flag(z), try parse_flag(n), try parse_flag(c), try parse_flag(v)],
    sp: try parse_word(sp),
    pc: try parse_word(pc),
  }

  var writes = List<Write>()
  for change in words[7..] {
    (address, value) = change.cut('=')
    writes.push(Write { address: try parse_word(address), value: try parse_byte(try value) })
  }

  Outcome { registers, writes }
}

// Whether there's a state anywhere in a program's output. With no line end before or after it, its
// first and last numbers may run into other text, so one digit of each will do.
pub fn has_state(output: [u8]) -> Bool {
  for line in output.split('\n') {
    words = line.words().list()
    for at in 0..words.size {
      [a, b, x, y, flags, sp, pc, ..] = words[at..] else break
      if flags.size != 4 { continue }  // This only saves time, which counts against the program's.
      candidate = [a.last_items(1), b, x, y, flags, sp, pc.first_items(1)].join(" ")
      if parse_outcome(candidate) is not none { return true }
    }
  }

  false
}

fn parse_byte(digits: [u8]) -> u8? { u8.of(try digits.parse_digits(16)) }
fn parse_word(digits: [u8]) -> u16? { u16.of(try digits.parse_digits(16)) }

table parse_flag(digit_byte: u8) -> Bool? {
  '0'  => false
  '1'  => true
  else => none
}
