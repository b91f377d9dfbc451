# Small processors with opcodes that are beyond the vocabulary. The argument names one of them.
# Each one's function returns how far PC moves.
import sys

def rd(at): return pattern[(at & 0xffff) % len(pattern)]
def multiply(factor, moved):
    global a, b
    a, b = divmod(a * factor, 256)
    return moved
def load_constant():
    global a
    a = rd(pc + 1)
    return 2

def lark(op):
    global z, n, c
    if op == 0x1c: return multiply(rd(pc + 1), 2)
    if op == 0x3d: return multiply(b, 1)
    if op == 0x8c:  # Compares XY with a constant.
        difference = (x << 8 | y) - (rd(pc + 1) << 8 | rd(pc + 2))
        z, n, c = difference == 0, difference & 0x8000, difference < 0
        return 3
    if op == 0xff:  # Stores a constant at an absolute address.
        changes[rd(pc + 1) << 8 | rd(pc + 2)] = rd(pc + 3)
        return 4
    return load_constant()

def pipit(op):
    return multiply(b, [0, 8, 9, -1, 0x101][op - 0x10]) if 0x10 <= op <= 0x14 else load_constant()

def swift(op): return multiply(b, 0) if op == 0x00 else load_constant()

def stint(op):  # Its 00 skips a byte if A was ff, which the first few experiments seldom show.
    return multiply(b, 2 if a == 0xff else 1) if op == 0x00 else load_constant()

def snipe(op):  # Its 40 to bf are longer for just one value of one byte.
    global a, b
    q = (37 * op + 5) & 0xff
    if 0x40 <= op < 0x80:
        a = a * b & 0xff
        return 4 if rd(pc + 1) == q else 2
    if 0x80 <= op < 0xc0:
        b = a * b & 0xff
        return 2 if a == q else 1
    return load_constant()

step = globals()[sys.argv[1]]
for line in sys.stdin:
    words, changes = line.split(), {}
    if words[0] == "load":
        a, b, x, y, sp, pc = (int(word, 16) for word in words[1:5] + words[6:8])
        z, n, c, v = (digit == "1" for digit in words[5])
        pattern = bytes.fromhex(words[8])
        continue
    pc = (pc + step(rd(pc))) & 0xffff
    flags = "".join("01"[bool(flag)] for flag in (z, n, c, v))
    listed = "".join(f" {at:x}={value:x}" for at, value in changes.items())
    print(f"{a:x} {b:x} {x:x} {y:x} {flags} {sp:x} {pc:x}{listed}", flush=True)
