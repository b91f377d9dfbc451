"""The Gull, for habits.sh. It has a 6800's habits: XY plus a byte as an address, words that are loaded
and stored high byte first, and flags that follow all 16 bits."""
from common import Processor, serve


class Gull(Processor):
    def word(self): return self.fetch() << 8 | self.fetch()

    def word_at(self, at): return self.read(at) << 8 | self.read(at + 1)

    def store_word(self, at, value):
        self.write(at, value >> 8)
        self.write(at + 1, value)

    def moved(self, value):
        self.v = False
        return self.tested(value, 0x8000)

    def execute(self, here, op):
        a = self.a
        if op == 0x01: self.pc = here
        elif op == 0x02: self.xy = self.moved(self.word())
        elif op == 0x03: self.sp = self.moved(self.word())
        elif op == 0x04: self.b, self.a = self.fetch(), self.fetch()
        elif op == 0x05: self.write(self.xy + self.fetch(), a)
        elif op == 0x06: self.b = self.tested(self.read(self.xy + self.fetch()))
        elif op == 0x07: self.xy = self.moved(self.word_at(self.xy + self.fetch()))
        elif op == 0x08: self.store_word(self.fetch(), self.moved(self.sp))
        elif op == 0x09: self.store_word(self.word(), self.moved(self.xy))
        elif op in (0x0a, 0x0b):
            self.xy += 1 if op == 0x0a else -1
            self.z = self.xy == 0
        elif op == 0x0c: self.xy = self.sp + 1
        elif op == 0x0d: self.sp = self.xy - 1
        elif op == 0x0e: self.sp += 1
        elif op == 0x0f: self.sp -= 1
        elif op == 0x10:
            self.a, self.c = self.tested(a >> 1 | self.c << 7), a & 1
            self.v = self.n != self.c
        elif op == 0x11: self.a, self.c, self.v = self.tested(a >> 1), a & 1, a >= 0x80
        elif op == 0x12:
            target = self.xy + self.fetch()
            self.store_word(self.sp - 1, self.pc)
            self.sp, self.pc = self.sp - 2, target
        elif op == 0x13: self.sp, self.pc = self.sp + 2, self.word_at(self.sp + 1)


serve(Gull)
