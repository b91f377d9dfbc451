#!/usr/bin/env python3
"""The Heron, a small processor to attach with --processor. Copy it to attach your own.

Its habits differ from the built-in one's: words have their high byte first, SP points at a free
byte, a subtraction clears C when it borrows, and V holds the parity after a logical operation.
"""
import sys


class Heron:
    def __init__(self, general, flags, sp, pc, memory):
        self.a, self.b, self.x, self.y = general
        self.z, self.n, self.c, self.v = flags
        self.sp, self.pc, self.memory = sp, pc, memory
        self.changes = {}

    def fetch(self):
        byte = self.memory[self.pc]
        self.pc = (self.pc + 1) & 0xFFFF
        return byte

    def fetch_word(self):
        return self.fetch() << 8 | self.fetch()

    def store(self, address, value):
        self.memory[address] = self.changes[address] = value

    def push(self, value):
        self.store(self.sp, value)
        self.sp = (self.sp - 1) & 0xFFFF

    def pop(self):
        self.sp = (self.sp + 1) & 0xFFFF
        return self.memory[self.sp]

    def tested(self, value):
        self.z, self.n = value == 0, value > 127
        return value

    def add(self, value):
        total = self.a + value + self.c
        self.c, self.v = total > 255, bool(~(self.a ^ value) & (self.a ^ total) & 0x80)
        self.a = self.tested(total & 255)

    def step(self):
        here, opcode = self.pc, self.fetch()
        if opcode == 0x01:
            self.a = self.tested(self.fetch())
        elif opcode == 0x02:
            self.a = self.tested(self.memory[(self.fetch_word() + self.y) & 0xFFFF])
        elif opcode == 0x03:
            self.store(self.b << 8 | self.x, self.a)
        elif opcode == 0x04:
            self.add(self.fetch())
        elif opcode == 0x05:
            self.add(self.b ^ 255)
        elif opcode == 0x06:
            self.a = self.tested(self.a ^ self.x)
            self.v = bin(self.a).count("1") % 2 == 0
        elif opcode == 0x07:
            distance = (self.fetch() ^ 128) - 128
            if not self.z:
                self.pc = (here + distance) & 0xFFFF
        elif opcode == 0x08:
            target = self.fetch_word()
            self.push(self.pc & 255)
            self.push(self.pc >> 8)
            self.pc = target
        elif opcode == 0x09:
            self.pc = self.pop() << 8 | self.pop()
        elif opcode == 0x0A:
            self.push(self.a)
        elif opcode == 0x0B:
            self.a = self.tested(self.pop())
        elif opcode == 0x0C:
            self.a = bin(self.a).count("1")  # The learner has no word for this.
        elif opcode == 0xFF:
            self.pc = here


def serve(processor):
    """Follows learn's lines until they end. Each load makes a new instance of the class `processor`."""
    for line in sys.stdin:
        if line.startswith("load"):
            _, a, b, x, y, flags, sp, pc, pattern = line.split()
            pattern = bytearray.fromhex(pattern)
            cpu = processor(
                [int(byte, 16) for byte in (a, b, x, y)],
                [digit == "1" for digit in flags],
                int(sp, 16),
                int(pc, 16),
                pattern * (0xFFFF // len(pattern) + 1),
            )
        else:
            cpu.changes = {}
            cpu.step()
            flags = "".join("01"[flag] for flag in (cpu.z, cpu.n, cpu.c, cpu.v))
            changes = "".join(f" {at:x}={value:x}" for at, value in cpu.changes.items())
            general = f"{cpu.a:x} {cpu.b:x} {cpu.x:x} {cpu.y:x}"
            print(f"{general} {flags} {cpu.sp:x} {cpu.pc:x}{changes}", flush=True)


if __name__ == "__main__":
    serve(Heron)
