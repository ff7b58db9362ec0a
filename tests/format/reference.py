"""Prints pinned.txt, from a plain statement of the format that shares no code with the package.

Each line has a design's levels, cells, modulus and slips, the bytes in a block, and the start of
the SHA-256 of the levels that hold a block and a half of sample bytes. Only ever add lines.
The longest block takes this several minutes, so no test runs it.
"""

import functools
import hashlib


class Field:
    """An element is a polynomial in x, as a tuple of coefficients with the constant first."""

    def __init__(self, prime, degree):
        self.prime, self.order = prime, prime**degree - 1
        self.zero, self.one = digits(0, prime, degree), digits(1, prime, degree)

        # x ** degree is the first polynomial, in counting order, that makes x a generator.
        for number in range(1, self.order + 1):
            if number % prime == 0:
                continue
            top, self.powers = digits(number, prime, degree), [self.one]
            while (power := self.times_x(self.powers[-1], top)) != self.one:
                self.powers.append(power)
            if len(self.powers) == self.order:
                break
        self.logs = {power: log for log, power in enumerate(self.powers)}

    def times_x(self, a, top):
        return tuple((low + a[-1] * t) % self.prime for low, t in zip((0,) + a, top))

    def minus(self, a, b):
        return tuple((x - y) % self.prime for x, y in zip(a, b))

    def times(self, a, b):
        if self.zero in (a, b):
            return self.zero
        return self.powers[(self.logs[a] + self.logs[b]) % self.order]


def digits(number, base, count):
    return tuple(number // base**place % base for place in range(count))


@functools.cache
def field_and_remainders(modulus, size):
    """Returns the field of this size, and the element that stands for each remainder."""
    prime = 2 if modulus % 2 == 0 else modulus
    degree = next(d for d in range(1, 17) if prime**d == size)
    field = Field(prime, degree)
    if prime != 2:
        return field, [digits(remainder, prime, degree) for remainder in range(modulus)]
    elements = [field.zero]
    for bit in range(modulus.bit_length() - 1):
        unit = field.powers[bit * field.order // (modulus - 1)]
        elements += [field.minus(element, unit) for element in elements]
    return field, elements


def generator(field, modulus, slips):
    """Returns the generator polynomial, with its highest power first."""
    runs = [range(first, first + 2 * slips) for first in (1, 0)]
    roots = min(({r * modulus**k % field.order for r in run for k in range(16)} for run in runs), key=len)
    product = [field.one]
    for root in roots:
        scaled = [field.times(c, field.powers[root]) for c in product]
        product = list(map(field.minus, product + [field.zero], [field.zero] + scaled))
    return product


def groups(base, count):
    """Returns the number of digits and of bits in each group of `count` digits."""
    def bits(size):
        return (base**size).bit_length() - 1

    best = max((s for s in range(1, 33) if base**s <= 2**32), key=lambda s: (bits(s) / s, s))
    return [(size, bits(size)) for size in [best] * (count // best) + [count % best]]


def line(levels, cells, modulus, slips):
    field, elements = field_and_remainders(modulus, min(s for s in field_sizes(modulus) if s > cells))
    divisor = generator(field, modulus, slips)
    check_cells = min(len(divisor) - 1, cells)
    data_cells = cells - check_cells
    parts = [(levels, data_cells), (levels // modulus, check_cells)]
    plan = [(base, *group) for base, count in parts for group in groups(base, count)]
    capacity = sum(bits for _, _, bits in plan) // 8

    sample = bytes((i + 1) ** 2 * 2654435761 >> 11 & 255 for i in range(capacity * 3 // 2))
    written = []
    for start in range(0, len(sample), capacity):
        number, block = int.from_bytes(sample[start : start + capacity], "little"), []
        for base, size, bits in plan:
            block += digits(number & (2**bits - 1), base, size)
            number >>= bits

        rest = [elements[level % modulus] for level in block[:data_cells]] + [field.zero] * check_cells
        for at in range(data_cells):
            factor = rest[at]
            for i, coefficient in enumerate(divisor, at):
                rest[i] = field.minus(rest[i], field.times(factor, coefficient))
        for at in range(data_cells, cells):
            block[at] = block[at] * modulus + elements.index(field.minus(field.zero, rest[at]))
        written += block

    digest = hashlib.sha256(bytes(written)).hexdigest()[:16]
    return f"{levels} {cells} {modulus} {slips} {capacity} {digest}"


def field_sizes(modulus):
    return [modulus**k for k in range(1, 17) if modulus**k <= 65536]


def designs():
    # The README's designs.
    yield from [(8, 240, 4, 11), (8, 128, 2, 5), (8, 1000, 2, 8), (8, 1000, 4, 8)]
    yield from [(6, 700, 3, 7), (16, 600, 5, 7), (16, 65535, 4, 62)]

    # Strong codes, whose checks take many words or rows of the divider's register.
    yield from [(4, 2000, 2, 100), (9, 700, 3, 70), (24, 500, 8, 65), (256, 255, 256, 100)]

    # Every field of every modulus, in the shortest block that needs it.
    for modulus in range(2, 257):
        if modulus & (modulus - 1) == 0 or all(modulus % d for d in range(2, modulus)):
            for size in field_sizes(modulus):
                cells = size // modulus if size > modulus else size - 1
                yield 256, cells, modulus, min(cells // 5, 3)

    # Every number of levels, and so every base for data cells and for quotients.
    for levels in range(2, 257):
        yield levels, 150 + levels % 41, 2, 5 + levels % 7

    # Blocks whose cells are all checks, with just enough cells for the generator and with fewer.
    yield from [(16, 8, 2, 2), (8, 16, 2, 16), (16, 12, 3, 12), (12, 70, 4, 70), (256, 4, 5, 2)]


for design in designs():
    print(line(*design))
