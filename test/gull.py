import sys

def rd(at): return written.get(at & 0xffff, pattern[(at & 0xffff) % len(pattern)])
def wr(at, value): written[at & 0xffff] = changes[at & 0xffff] = value & 255
def fetch():
    global pc
    pc = (pc + 1) & 0xffff
    return rd(pc - 1)
def signed(byte): return (byte ^ 128) - 128
def tested(value, top=0x80):
    global z, n
    z, n = value == 0, value >= top
    return value
def word(): return fetch() << 8 | fetch()
def word_at(at): return rd(at) << 8 | rd(at + 1)
def moved(value):
    global v
    v = False
    return tested(value, 0x8000)
def store_word(at, value): wr(at, value >> 8); wr(at + 1, value)

def step(here, op):
    global a, b, x, y, z, n, c, v, sp, pc
    if op == 0x01: pc = here
    elif op == 0x02: x, y = divmod(moved(word()), 256)
    elif op == 0x03: sp = moved(word())
    elif op == 0x04: b, a = fetch(), fetch()
    elif op == 0x05: wr((x << 8 | y) + fetch(), a)
    elif op == 0x06: b = tested(rd((x << 8 | y) + fetch()))
    elif op == 0x07: x, y = divmod(moved(word_at((x << 8 | y) + fetch())), 256)
    elif op == 0x08: store_word(fetch(), moved(sp))
    elif op == 0x09: store_word(word(), moved(x << 8 | y))
    elif op in (0x0a, 0x0b):
        x, y = divmod(((x << 8 | y) + (1 if op == 0x0a else -1)) & 0xffff, 256)
        z = x == y == 0
    elif op == 0x0c: x, y = divmod((sp + 1) & 0xffff, 256)
    elif op == 0x0d: sp = (x << 8 | y) - 1
    elif op == 0x0e: sp += 1
    elif op == 0x0f: sp -= 1
    elif op == 0x10:
        a, c = tested(a >> 1 | c << 7), a & 1
        v = n != c
    elif op == 0x11: a, c, v = tested(a >> 1), a & 1, a >= 0x80
    elif op == 0x12:
        target = (x << 8 | y) + fetch()
        store_word(sp - 1, pc)
        sp, pc = sp - 2, target
    elif op == 0x13: sp, pc = sp + 2, word_at(sp + 1)

if __name__ == "__main__":
    for line in sys.stdin:
        words, changes = line.split(), {}
        if words[0] == "load":
            a, b, x, y, sp, pc = (int(word, 16) for word in words[1:5] + words[6:8])
            z, n, c, v = (digit == "1" for digit in words[5])
            pattern, written = bytes.fromhex(words[8]), {}
            continue
        step(pc, fetch())
        sp, pc = sp & 0xffff, pc & 0xffff
        flags = "".join("01"[bool(flag)] for flag in (z, n, c, v))
        listed = "".join(f" {at:x}={value:x}" for at, value in changes.items())
        print(f"{a:x} {b:x} {x:x} {y:x} {flags} {sp:x} {pc:x}{listed}", flush=True)
