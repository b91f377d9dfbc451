"""The Finch, for habits.sh. It has a 6502's habits: pointers in the zero page, a stack at 0100 to 01ff,
and a call that pushes one less than the next address."""
from common import Processor, serve, signed


class Finch(Processor):
    def word(self): return self.fetch() | self.fetch() << 8

    def pointer(self, at): return self.read(at & 255) | self.read((at + 1) & 255) << 8

    def set_sp_low(self, value): self.sp = self.sp & 0xff00 | value & 255

    def push(self, value):
        self.write(0x100 | self.sp & 255, value)
        self.set_sp_low(self.sp - 1)

    def pop(self):
        self.set_sp_low(self.sp + 1)
        return self.read(0x100 | self.sp & 255)

    def execute(self, here, op):
        if op == 0x01: self.pc = here
        elif op == 0x02: self.a = self.tested(self.fetch())
        elif op == 0x03: self.x = self.tested(self.fetch())
        elif op == 0x04: self.y = self.tested(self.fetch())
        elif op == 0x05: self.write(self.fetch(), self.a)
        elif op == 0x06: self.a = self.tested(self.read(self.pointer(self.fetch() + self.x)))
        elif op == 0x07: self.write(self.pointer(self.fetch()) + self.y, self.a)
        elif op == 0x08: self.push(self.a)
        elif op == 0x09: self.a = self.tested(self.pop())
        elif op == 0x0a:
            target = self.word()
            back = (self.pc - 1) & 0xffff
            self.push(back >> 8)
            self.push(back)
            self.pc = target
        elif op == 0x0b: self.pc = (self.pop() | self.pop() << 8) + 1
        elif op == 0x0c: self.set_sp_low(self.x)
        elif op == 0x0d: self.x = self.tested(self.sp & 255)
        elif op == 0x0e:
            byte = self.read(self.fetch())
            self.z, self.n, self.v = byte & self.a == 0, byte & 0x80, byte & 0x40
        elif op == 0x0f:
            at = self.word()
            self.pc = self.read(at) | self.read(at & 0xff00 | (at + 1) & 255) << 8
        elif op == 0x10:
            byte = self.fetch()
            self.c = self.a >= byte
            self.tested((self.a - byte) & 255)
        elif op == 0x11:
            distance = signed(self.fetch())
            if self.c and not self.z: self.pc += distance
        elif op == 0x12: self.a = self.tested(self.a ^ 255)
        elif op == 0x13: self.x = self.tested(self.a)


serve(Finch)
