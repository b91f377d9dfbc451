"""The Dove, for habits.sh. Each of its instructions has a lookalike that mustn't take its place or make
it ambiguous, such as a call that's a byte longer and pushes one less."""
from common import Processor, serve, signed


class Dove(Processor):
    def word(self): return self.fetch() | self.fetch() << 8

    def call(self, target):
        self.write(self.sp - 1, self.pc >> 8)
        self.write(self.sp - 2, self.pc)
        self.sp, self.pc = self.sp - 2, target

    def execute(self, here, op):
        a = self.a
        if op == 0x01: self.pc = here
        elif op == 0x02: self.call(self.xy)
        elif op == 0x03: self.call(here + signed(self.fetch()))
        elif op == 0x04: self.a, self.c, self.v = self.tested(a << 1 & 255), a >= 0x80, 0x40 <= a < 0xc0
        elif op == 0x05: self.a, self.c, self.v = self.tested(a >> 1), a & 1, a & 1
        elif op == 0x06: self.a, self.c, self.v = self.tested(a >> 1 | a & 0x80), a & 1, False
        elif op == 0x07: self.a, self.c, self.v = self.tested(a >> 1 | (a & 1) << 7), a & 1, False
        elif op == 0x08: self.n = self.read(self.fetch()) >= 0x80
        elif op == 0x09:
            at = self.word()
            self.pc = self.read(at) | self.read(at + 1) << 8
        elif op == 0x0a: self.xy, self.z = self.xy + 1, False
        elif op == 0x0b: self.sp = self.word()


serve(Dove)
