## How to read the pages

Opcodes, addresses and the values in registers and memory are in hexadecimal. Bytes wrap at 8 bits,
and addresses and other words at 16.

| Notation | Meaning |
|-|-|
| `A`, `B`, `X`, `Y` | The byte registers. `XY` is a pair of them, with the high byte first. |
| `SPL` | The low byte of SP. It wraps like any byte, and changing it leaves the high byte alone. |
| `k` | A constant byte in the instruction |
| `n`, `nn` | An unsigned byte, or a word, in the instruction |
| `d` | A signed byte in the instruction |
| `r0` to `r3` | The register that two bits of the instruction name: 0 is A, 1 is B, 2 is X and 3 is Y |
| `[nn+X]` | The byte at an address |
| `[zp n+X]` | The same, but the address wraps within the zero page, 0000 to 00ff |
| `(zp n+X)` | A pointer: the word that's held in the zero page at `zp n+X`. The pointer at 00ff has its second byte at 0000. |
| `[(zp n)+Y]` | The byte at a pointer plus a register. That sum wraps only at 16 bits. |
| `word [nn+X]` | The word whose first byte is `[nn+X]`. The address is found before anything changes. |
| `here`, `next` | This instruction's address, and the one just past it. PC goes to `next` unless the page says otherwise. |

An operation's steps happen in order, and an `if` covers the rest of its line. The instruction's own
bytes are read before anything changes. Both sides of `↔` are found before either changes.
"As it was" and "the word that was at" also mean before anything changes.

A word in memory has its second byte at the next address, so `word [zp n]` goes on from 00ff to 0100.
There are two exceptions. A pointer stays in the zero page. And "wrapping within its page" keeps the
address's high byte, so that the word at 12ff has its second byte at 1200.

The result is the byte or the word that the operation works out or copies. A jump, and the step of the
stack that goes with a pop, don't count. Bit 15 of a pair is bit 7 of the register that's named first.

A flag that's described by a test, such as "result is zero", is set if that's true and cleared if it
isn't. A subtraction's carry is its borrow, and a shift's or a rotation's is the bit that left the end.
The half carry is the one between bits 3 and 4. A left shift overflows if bit 7 changes.
"Carry" is always the operation's own, and not what flag C held. "Bit 7 changed" compares the result
with the byte that was shifted or rotated. A bit test's "memory byte" is its operand in square brackets.

`NOP` means only that nothing visible changed except PC. An opcode that changes hidden state, such as a
decimal mode, looks the same.

An unexplained opcode's length is how far it moved PC forward, wrapping at 16 bits. It's given only if
that was the same in every observation, and was 1 to 8. It says nothing of what those bytes mean.

Each page ends with the observations that ruled candidates out. On an explained page, "Before" also has
the memory that the operation reads, a pointer's included: `[0080]=37` is the byte 37 at address 0080.
"Changes" leaves out a write of the value that was already there. If several groups of candidates
survive, or a flag has several rules, every combination shown fits what was seen.
