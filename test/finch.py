import sys

def rd(at): return written.get(at & 0xffff, pattern[(at & 0xffff) % len(pattern)])
def wr(at, value): written[at & 0xffff] = changes[at & 0xffff] = value & 255
def fetch():
    global pc
    pc = (pc + 1) & 0xffff
    return rd(pc - 1)
def signed(byte): return (byte ^ 128) - 128
def tested(value, top=0x80):
    global z, n
    z, n = value == 0, value >= top
    return value
def word(): return fetch() | fetch() << 8
def pointer(at): return rd(at & 255) | rd((at + 1) & 255) << 8
def push(value):
    global sp
    wr(0x100 | sp & 255, value)
    sp = sp & 0xff00 | (sp - 1) & 255
def pop():
    global sp
    sp = sp & 0xff00 | (sp + 1) & 255
    return rd(0x100 | sp & 255)

def step(here, op):
    global a, b, x, y, z, n, c, v, sp, pc
    if op == 0x01: pc = here
    elif op == 0x02: a = tested(fetch())
    elif op == 0x03: x = tested(fetch())
    elif op == 0x04: y = tested(fetch())
    elif op == 0x05: wr(fetch(), a)
    elif op == 0x06: a = tested(rd(pointer(fetch() + x)))
    elif op == 0x07: wr(pointer(fetch()) + y, a)
    elif op == 0x08: push(a)
    elif op == 0x09: a = tested(pop())
    elif op == 0x0a:
        target = word()
        back = (pc - 1) & 0xffff
        push(back >> 8); push(back)
        pc = target
    elif op == 0x0b: pc = (pop() | pop() << 8) + 1
    elif op == 0x0c: sp = sp & 0xff00 | x
    elif op == 0x0d: x = tested(sp & 255)
    elif op == 0x0e:
        byte = rd(fetch())
        z, n, v = byte & a == 0, byte & 0x80, byte & 0x40
    elif op == 0x0f:
        at = word()
        pc = rd(at) | rd(at & 0xff00 | (at + 1) & 255) << 8
    elif op == 0x10:
        byte = fetch()
        c = a >= byte
        tested((a - byte) & 255)
    elif op == 0x11:
        distance = signed(fetch())
        if c and not z: pc += distance
    elif op == 0x12: a = tested(a ^ 255)
    elif op == 0x13: x = tested(a)

if __name__ == "__main__":
    for line in sys.stdin:
        words, changes = line.split(), {}
        if words[0] == "load":
            a, b, x, y, sp, pc = (int(word, 16) for word in words[1:5] + words[6:8])
            z, n, c, v = (digit == "1" for digit in words[5])
            pattern, written = bytes.fromhex(words[8]), {}
            continue
        step(pc, fetch())
        sp, pc = sp & 0xffff, pc & 0xffff
        flags = "".join("01"[bool(flag)] for flag in (z, n, c, v))
        listed = "".join(f" {at:x}={value:x}" for at, value in changes.items())
        print(f"{a:x} {b:x} {x:x} {y:x} {flags} {sp:x} {pc:x}{listed}", flush=True)
