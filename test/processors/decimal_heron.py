"""A Heron with hidden state, for hidden.sh. Its 0d turns on a decimal mode, which lasts until the next
load."""
from common import Heron, serve


class DecimalHeron(Heron):
    is_decimal = False

    def add(self, value):
        if self.is_decimal and (self.a & 15) + (value & 15) + self.c > 9:
            self.c += 6  # The correction is added along with the carry.
        super().add(value)

    def step(self):
        if self.memory[self.pc] == 0x0d: self.is_decimal = True
        super().step()


serve(DecimalHeron)
