import sys

def rd(at): return written.get(at & 0xffff, pattern[(at & 0xffff) % len(pattern)])
def wr(at, value): written[at & 0xffff] = changes[at & 0xffff] = value & 255
def fetch():
    global pc
    pc = (pc + 1) & 0xffff
    return rd(pc - 1)
def signed(byte): return (byte ^ 128) - 128
def tested(value, top=0x80):
    global z, n
    z, n = value == 0, value >= top
    return value
def word(): return fetch() | fetch() << 8
def call(target):
    global sp, pc
    wr(sp - 1, pc >> 8); wr(sp - 2, pc)
    sp, pc = sp - 2, target

def step(here, op):
    global a, b, x, y, z, n, c, v, sp, pc
    if op == 0x01: pc = here
    elif op == 0x02: call(x << 8 | y)
    elif op == 0x03: call(here + signed(fetch()))
    elif op == 0x04: a, c, v = tested(a << 1 & 255), a >= 0x80, 0x40 <= a < 0xc0
    elif op == 0x05: a, c, v = tested(a >> 1), a & 1, a & 1
    elif op == 0x06: a, c, v = tested(a >> 1 | a & 0x80), a & 1, False
    elif op == 0x07: a, c, v = tested(a >> 1 | (a & 1) << 7), a & 1, False
    elif op == 0x08: n = rd(fetch()) >= 0x80
    elif op == 0x09:
        at = word()
        pc = rd(at) | rd(at + 1) << 8
    elif op == 0x0a:
        x, y = divmod(((x << 8 | y) + 1) & 0xffff, 256)
        z = False
    elif op == 0x0b: sp = word()

if __name__ == "__main__":
    for line in sys.stdin:
        words, changes = line.split(), {}
        if words[0] == "load":
            a, b, x, y, sp, pc = (int(word, 16) for word in words[1:5] + words[6:8])
            z, n, c, v = (digit == "1" for digit in words[5])
            pattern, written = bytes.fromhex(words[8]), {}
            continue
        step(pc, fetch())
        sp, pc = sp & 0xffff, pc & 0xffff
        flags = "".join("01"[bool(flag)] for flag in (z, n, c, v))
        listed = "".join(f" {at:x}={value:x}" for at, value in changes.items())
        print(f"{a:x} {b:x} {x:x} {y:x} {flags} {sp:x} {pc:x}{listed}", flush=True)
