"""What the processors in this folder share. They all answer learn by the Heron's loop, `serve`."""
import pathlib, sys

sys.path.append(str(pathlib.Path(__file__).resolve().parents[2] / "examples"))
from heron import Heron, serve


def signed(byte): return (byte ^ 128) - 128


class Processor:
    """A processor with no instructions yet. A subclass defines `execute(here, op)`, which is called
    once the opcode has been fetched. It may leave SP and PC unwrapped, and any truth value in a flag."""

    def __init__(self, general, flags, sp, pc, memory):
        self.a, self.b, self.x, self.y = general
        self.z, self.n, self.c, self.v = flags
        self.sp, self.pc, self.memory = sp, pc, memory
        self.changes = {}

    def step(self):
        self.execute(self.pc, self.fetch())
        self.sp, self.pc = self.sp & 0xffff, self.pc & 0xffff
        self.z, self.n, self.c, self.v = map(bool, (self.z, self.n, self.c, self.v))

    def read(self, at): return self.memory[at & 0xffff]

    def write(self, at, value): self.memory[at & 0xffff] = self.changes[at & 0xffff] = value & 255

    def fetch(self):
        self.pc = (self.pc + 1) & 0xffff
        return self.read(self.pc - 1)

    def tested(self, value, top=0x80):
        self.z, self.n = value == 0, value >= top
        return value

    @property
    def xy(self): return self.x << 8 | self.y

    @xy.setter
    def xy(self, value): self.x, self.y = divmod(value & 0xffff, 256)
