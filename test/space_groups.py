"""Makes symmetric crystals for the scripts, both as a CIF and with their atoms in full."""
import math
import re
from fractions import Fraction

from arithmetic import apply, plus, times

IDENTITY = ((1, 0, 0), (0, 1, 0), (0, 0, 1)), (0, 0, 0)


def operation(text):
    """Returns a matrix for row vectors, and a shift in twelfths of a cell."""
    parts = [re.findall(r"([+-]?)([xyz]|\d/\d)", part) for part in text.split(",")]
    matrix = [[sum(int(sign + "1") for sign, term in part if term == axis) for part in parts] for axis in "xyz"]
    shift = [int(12 * sum(Fraction(term) for _, term in part if "/" in term)) for part in parts]
    return matrix, shift


def generated(generators):
    group, generators = [IDENTITY], [operation(text) for text in generators.split()]
    for matrix, shift in group:
        for turn, move in generators:
            product = tuple(map(tuple, times(matrix, turn))), tuple(n % 12 for n in plus(apply(shift, turn), move))
            if product not in group:
                group.append(product)
    return group


def written(matrix, shift):
    parts = ["".join({1: "+" + axis, 0: "", -1: "-" + axis}[row[at]] for axis, row in zip("xyz", matrix)) for at in range(3)]
    return ", ".join(part.lstrip("+") + (f"+{Fraction(n, 12)}" if n else "") for part, n in zip(parts, shift))


class Group:
    def __init__(self, shape, angles, generators):
        self.shape, self.angles, self.operations = shape, angles, generated(generators)
        self.lines = [f"'{written(*one)}'" for one in self.operations]


FACES = "x,y+1/2,z+1/2 x+1/2,y,z+1/2"
GROUPS = {
    "P-1": Group((1, 1.2, 1.3), (81, 97, 104), "-x,-y,-z"),
    "P21/c": Group((1, 1.2, 1.3), (90, 104, 90), "-x,-y,-z -x,y+1/2,-z+1/2"),
    "Pnma": Group((1, 1.2, 1.3), (90, 90, 90), "-x,-y,-z -x+1/2,-y,z+1/2 -x,y+1/2,-z"),
    "P6122": Group((1, 1, 1.6), (90, 90, 120), "x-y,x,z+1/6 y,x,-z+1/3"),
    "R-3m": Group((1, 1, 2), (90, 90, 120), "-x,-y,-z -y,x-y,z y,x,-z x+2/3,y+1/3,z+1/3"),
    "Fm-3m": Group((1, 1, 1), (90, 90, 90), "-x,-y,-z z,x,y -y,x,z " + FACES),
    "Fd-3m": Group((1, 1, 1), (90, 90, 90), "-x,-y,-z z,x,y y+3/4,x+1/4,-z+1/2 " + FACES),
}
assert [len(group.operations) for group in GROUPS.values()] == [2, 4, 8, 12, 36, 192, 192]


def cif(name, group, edge, sites, lines=None):
    """Each site is a symbol and three coordinates."""
    text = [f"data_{name}"]
    text += [f"_cell_length_{axis} {edge * n:.4f}(3)" for axis, n in zip("abc", group.shape)]
    text += [f"_cell_angle_{angle} {n}" for angle, n in zip(["alpha", "beta", "gamma"], group.angles)]
    text += ["loop_", "_space_group_symop_operation_xyz", *(lines or group.lines), "loop_"]
    text += ["_atom_site_" + tag for tag in ["label", "fract_x", "fract_y", "fract_z"]]
    text += [f"{symbol}{n} {x} {y} {z}" for n, (symbol, x, y, z) in enumerate(sites)]
    return "\n".join(text) + "\n"


def cell_of(group, edge):
    a, b, c = (round(edge * n, 4) for n in group.shape)
    alpha, beta, gamma = (math.cos(math.radians(n)) for n in group.angles)
    sine = math.sqrt(1 - gamma**2)
    height = math.sqrt(1 - alpha**2 - beta**2 - gamma**2 + 2 * alpha * beta * gamma) / sine
    return [[a, 0, 0], [b * gamma, b * sine, 0], [c * beta, c * (alpha - beta * gamma) / sine, c * height]]


def in_full(name, group, edge, sites):
    """Follows the rules word for word, by measuring every pair. Returns None for disorder."""
    cell = cell_of(group, edge)
    copies = [
        (symbol, plus(apply(position, matrix), [n / 12 for n in shift]))
        for symbol, *position in sites
        for matrix, shift in group.operations
    ]
    atoms = []
    for at, (symbol, position) in enumerate(copies):
        close = {}
        for other_at, (other_symbol, other) in enumerate(copies):
            way = [(m - n + 0.5) % 1 - 0.5 for m, n in zip(other, position)]
            distance = math.hypot(*apply(way, cell))
            if distance <= 0.5 and (other_symbol != symbol or distance > 0.1):
                return None
            if distance <= 0.1:
                close[other_at] = way
        if min(close) == at:
            atoms.append([symbol] + plus(position, [sum(ways) / len(close) for ways in zip(*close.values())]))
    return {"id": name, "cell": cell, "atoms": atoms}


def random_site(rng, symbol, is_general):
    """Otherwise it's at or near a special position."""
    x, y, z = (rng.random() for _ in range(3))
    special = [(0, 0, 0), (0.5, 0.5, 0.5), (0.25, 0.25, 0.25), (1 / 3, 2 / 3, z), (x, 0, 0), (x, x, x), (x, 0.25, z)]
    position = (x, y, z) if is_general else rng.choice(special)
    noise = rng.choice([0, 0, 0.001, 0.004])
    return [symbol] + [round(n + rng.uniform(-noise, noise), 5) for n in position]
