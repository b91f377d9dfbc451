"""Six processors for lengths.sh, each with opcodes that are beyond the vocabulary. The argument names
one of them. All their other opcodes load A with a constant."""
import sys
from common import Processor, serve


class Beyond(Processor):
    def execute(self, here, op): self.a = self.fetch()

    def multiply(self, factor): self.a, self.b = divmod(self.a * factor, 256)


class Lark(Beyond):
    """Its opcodes are 1, 2, 3 and 4 bytes long."""

    def word(self): return self.fetch() << 8 | self.fetch()

    def execute(self, here, op):
        if op == 0x1c: self.multiply(self.fetch())
        elif op == 0x3d: self.multiply(self.b)
        elif op == 0x8c:  # Compares XY with a constant.
            difference = self.xy - self.word()
            self.z, self.n, self.c = difference == 0, difference & 0x8000, difference < 0
        elif op == 0xff: self.write(self.word(), self.fetch())  # Stores a constant at an address.
        else: super().execute(here, op)


class Pipit(Beyond):
    """Its 10 to 14 move PC by distances at and past the ends of a length's range."""

    def execute(self, here, op):
        if 0x10 <= op <= 0x14:
            self.multiply(self.b)
            self.pc = here + [0, 8, 9, -1, 0x101][op - 0x10]
        else: super().execute(here, op)


class Swift(Beyond):
    """Its 00 leaves PC where it is, so there's no length to list at all."""

    def execute(self, here, op):
        if op == 0x00:
            self.multiply(self.b)
            self.pc = here
        else: super().execute(here, op)


class Stint(Beyond):
    """Its 00 skips a byte if A was ff, which the first few experiments seldom show."""

    def execute(self, here, op):
        if op == 0x00:
            if self.a == 0xff: self.pc += 1
            self.multiply(self.b)
        else: super().execute(here, op)


class Snipe(Beyond):
    """Its 40 to bf are longer for just one value of one byte."""

    def execute(self, here, op):
        rare = (37 * op + 5) & 0xff
        if 0x40 <= op < 0x80:
            self.a = self.a * self.b & 0xff
            if self.fetch() == rare: self.pc += 2
        elif 0x80 <= op < 0xc0:
            self.b = self.a * self.b & 0xff
            if self.a == rare: self.pc += 1
        else: super().execute(here, op)


class Stilt(Beyond):
    """Once it's running, its 00 also inverts B. Only a test program can show that."""

    is_running = False

    def execute(self, here, op):
        if op == 0x00 and self.is_running: self.b ^= 255
        self.is_running = True
        super().execute(here, op)


serve({kind.__name__.lower(): kind for kind in Beyond.__subclasses__()}[sys.argv[1]])
