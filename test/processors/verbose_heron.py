"""A Heron whose answers can list all 65,536 bytes, for largest.sh. Its 0d stores every byte back as it
was, and its 0e inverts them all."""
from common import Heron, serve


class VerboseHeron(Heron):
    def step(self):
        op = self.memory[self.pc]
        super().step()
        if op in (0x0d, 0x0e):
            for at in range(65536):
                self.store(at, self.memory[at] ^ (255 if op == 0x0e else 0))


serve(VerboseHeron)
