"""Prints sealed.txt, from a plain statement of a record's format that shares no code with the package.

Each line has the bytes in a block, a record's length and spares, and the start of the SHA-256 of the
bytes in all of its blocks. reference.py says how those become levels. Only ever add lines.
"""

import hashlib

WORD = 2**64
P1, P2, P3 = 0x9E3779B185EBCA87, 0xC2B2AE3D27D4EB4F, 0x165667B19E3779F9
P4, P5 = 0x85EBCA77C2B2AE63, 0x27D4EB2F165667C5


def rotated(word, bits):
    word %= WORD
    return (word << bits | word >> 64 - bits) % WORD


def xxh64(data):
    def step(state, piece):
        return rotated(state + piece * P2, 31) * P1 % WORD

    def take(count):
        nonlocal data
        piece, data = data[:count], data[count:]
        return int.from_bytes(piece, "little")

    size, total = len(data), P5
    if size >= 32:
        lanes = [P1 + P2, P2, 0, -P1]
        while len(data) >= 32:
            lanes = [step(lane, take(8)) for lane in lanes]
        total = sum(map(rotated, lanes, (1, 7, 12, 18)))
        for lane in lanes:
            total = (total ^ step(0, lane)) * P1 + P4
    total += size
    while len(data) >= 8:
        total = rotated(total ^ step(0, take(8)), 27) * P1 + P4
    if len(data) >= 4:
        total = rotated(total ^ take(4) * P1, 23) * P2 + P3
    while data:
        total = rotated(total ^ take(1) * P5, 11) * P1
    total %= WORD
    for shift, factor in (33, P2), (29, P3), (32, 1):
        total = (total ^ total >> shift) * factor % WORD
    return total


def splitmix_bytes(state):
    while True:
        word = state = (state + 0x9E3779B97F4A7C15) % WORD
        for shift, factor in (30, 0xBF58476D1CE4E5B9), (27, 0x94D049BB133111EB), (31, 1):
            word = (word ^ word >> shift) * factor % WORD
        yield from word.to_bytes(8, "little")


def times(a, b):
    """Multiplies polynomials over bits, modulo x**8 + x**4 + x**3 + x**2 + 1."""
    if b == 0:
        return 0
    return (a if b & 1 else 0) ^ times(a << 1 ^ (0x11D if a & 0x80 else 0), b >> 1)


INVERSE = {a: b for a in range(256) for b in range(256) if times(a, b) == 1}


def extended(values, count):
    """Returns the lowest polynomial through these values at 0, 1, 2..., by Newton's differences."""
    terms = list(values)
    for gap in range(1, len(terms)):
        for at in reversed(range(gap, len(terms))):
            terms[at] = times(terms[at] ^ terms[at - 1], INVERSE[at ^ (at - gap)])
    found = [0] * count
    for at, term in reversed(list(enumerate(terms))):
        found = [times(value, x ^ at) ^ term for x, value in enumerate(found)]
    return found


def line(capacity, length, spares):
    record = bytes((i + 1) ** 2 * 2654435761 >> 11 & 255 for i in range(length))
    size = capacity - 12
    data_blocks = max(-(-length // size), 1)
    padded = record.ljust(data_blocks * size, b"\0")
    columns = [extended(padded[at::size], data_blocks + spares) for at in range(size)]
    label = (xxh64(record) % 2**32).to_bytes(4, "little") + length.to_bytes(3, "little") + bytes([spares])

    written = b""
    for position, share in enumerate(zip(*columns)):
        body = label + bytes(share)
        check = xxh64(position.to_bytes(4, "little") + body) % 2**32
        written += check.to_bytes(4, "little") + bytes(a ^ b for a, b in zip(body, splitmix_bytes(check)))
    return f"{capacity} {length} {spares} {hashlib.sha256(written).hexdigest()[:16]}"


assert xxh64(b"") == 0xEF46DB3751D8E999

RECORDS = [(74, 200, 2), (74, 0, 1), (74, 15810, 0), (79, 134, 1), (13, 3, 1), (13, 1, 254)]
RECORDS += [(13, 254, 1), (20, 1020, 127), (45, 100, 30), (4000, 70000, 3)]
for record in RECORDS:
    print(line(*record))
