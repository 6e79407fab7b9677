"""Makes crystals for the scripts, and checks a transformation by the recipe in README.md."""
import json
import math
import os
import subprocess
from collections import Counter
from fractions import Fraction


def cross(u, v):
    return [u[1] * v[2] - u[2] * v[1], u[2] * v[0] - u[0] * v[2], u[0] * v[1] - u[1] * v[0]]


def determinant(m):
    return sum(x * y for x, y in zip(m[0], cross(m[1], m[2])))


def inverse(m):
    size = determinant(m)
    columns = [cross(m[1], m[2]), cross(m[2], m[0]), cross(m[0], m[1])]
    return [[column[i] / size for column in columns] for i in range(3)]


def exact_inverse(m):
    return inverse([[Fraction(n) for n in row] for row in m])


def as_written(numbers):
    return [Fraction(repr(n)) for n in numbers]


def apply(row, m):
    return [row[0] * m[0][i] + row[1] * m[1][i] + row[2] * m[2][i] for i in range(3)]


def times(a, b):
    return [apply(row, b) for row in a]


def plus(u, v):
    return [x + y for x, y in zip(u, v)]


def random_crystal(rng, name, symbols):
    """About 15 cubic angstroms for each atom."""
    edge = (15 * len(symbols)) ** (1 / 3)
    cell = [[edge * ((i == j) + rng.uniform(-0.15, 0.15)) for j in range(3)] for i in range(3)]
    atoms = [[symbol] + [round(rng.random(), 8) for _ in range(3)] for symbol in symbols]
    return {"id": name, "cell": cell, "atoms": atoms}


def sheet(name, size, height, move=lambda: (0, 0, 0), symbols="CC"):
    """Graphene's arrangement, `size` cells each way. `move` gives each atom's move, in fractions."""
    edge = 2.46 * size
    atoms = [
        [symbol] + plus([(i + u) / size, (j + v) / size, 0.5], move())
        for i in range(size)
        for j in range(size)
        for symbol, (u, v) in zip(symbols, [(0, 0), (1 / 3, 2 / 3)])
    ]
    return {"id": name, "cell": [[edge, 0, 0], [-edge / 2, edge * 0.8660254, 0], [0, 0, height]], "atoms": atoms}


def random_axes(rng, most):
    while True:
        axes = [[rng.randint(-2, 2) for _ in range(3)] for _ in range(3)]
        if 1 <= abs(determinant(axes)) <= most:
            return axes


def repeated(crystal, axes):
    exact, to_new = exact_inverse(axes), inverse(axes)
    corners, edge = {(0, 0, 0)}, [(0, 0, 0)]
    for corner in edge:
        for step in exact:
            neighbor = tuple(n % 1 for n in plus(corner, step))
            if neighbor not in corners:
                corners.add(neighbor)
                edge.append(neighbor)
    atoms = [
        [atom[0]] + [float(n) % 1 for n in plus(apply(atom[1:], to_new), corner)]
        for corner in edge
        for atom in crystal["atoms"]
    ]
    return {**crystal, "cell": times(axes, crystal["cell"]), "atoms": atoms}


def disguised(rng, crystal, noise=0):
    """Moves each atom by up to `noise` angstroms, shifts the origin and shuffles the atoms."""
    to_fractions, shift = inverse(crystal["cell"]), [rng.random() for _ in range(3)]
    atoms = []
    for symbol, *position in crystal["atoms"]:
        move = [rng.uniform(-1, 1) * noise / math.sqrt(3) for _ in range(3)]
        atoms.append([symbol] + plus(plus(position, shift), apply(move, to_fractions)))
    rng.shuffle(atoms)
    return {**crystal, "atoms": atoms}


def strained(rng, crystal, most):
    """Stretches or squeezes the cell by up to `most` along each of x, y and z."""
    factors = [(1 + most) ** rng.uniform(-1, 1) for _ in range(3)]
    return {**crystal, "cell": [[n * f for n, f in zip(row, factors)] for row in crystal["cell"]]}


def resized(crystal, factor):
    return {**crystal, "cell": [[n * factor for n in axis] for axis in crystal["cell"]]}


def run(*arguments, seconds=None):
    command = [os.environ["PROGRAM"], *arguments]
    done = subprocess.run(command, check=True, stdout=subprocess.PIPE, timeout=seconds)
    return done.stdout.decode().splitlines()


def screen(references, predictions, *options, seconds=None):
    """Runs the built program, and returns its entries."""
    for name, crystals in [("known.jsonl", references), ("predicted.jsonl", predictions)]:
        with open(name, "w") as file:
            file.writelines(json.dumps(crystal) + "\n" for crystal in crystals)
    lines = run("known.jsonl", "predicted.jsonl", "--json", *options, seconds=seconds)
    entries = [json.loads(line) for line in lines]
    assert [entry["id"] for entry in entries] == [crystal["id"] for crystal in predictions]
    return entries


def is_never_longer(cell, other, factor):
    """Whether every length in `cell` is under `factor` times that in `other`, by Sylvester's rule."""
    ours, theirs = (times(m, list(zip(*m))) for m in [cell, other])
    m = [[Fraction(factor) ** 2 * t - o for t, o in zip(*rows)] for rows in zip(theirs, ours)]
    return m[0][0] > 0 and m[0][0] * m[1][1] > m[0][1] * m[1][0] and determinant(m) > 0


def is_strain_under(first, second, strain):
    return is_never_longer(first, second, 1 + strain) and is_never_longer(second, first, 1 + strain)


def check_finding(predicted, reference, finding):
    """Works in exact fractions, so it holds however ill-suited to floats the cells are."""
    tolerance, strain = {"match": (0.1, 0.03), "near match": (0.3, 0.09)}[finding["verdict"]]
    places, cells, symbols = {}, {}, {}
    for side, crystal in [("predicted", predicted), ("reference", reference)]:
        axes = finding[side + "_axes"]
        to_new = exact_inverse(axes)
        used = [(pair[side], pair[side + "_cell"]) for pair in finding["pairs"]]
        slots = {(atom, *(n % 1 for n in apply(cell, to_new))) for atom, cell in used}
        assert len(slots) == len(used) == len(crystal["atoms"]) * abs(determinant(axes))
        assert set(Counter(atom for atom, _ in used).values()) == {abs(determinant(axes))}
        symbols[side] = [crystal["atoms"][atom][0] for atom, _ in used]
        positions = [plus(as_written(crystal["atoms"][atom][1:]), cell) for atom, cell in used]
        places[side] = [apply(position, to_new) for position in positions]
        cells[side] = times(axes, [as_written(row) for row in crystal["cell"]])

    assert symbols["predicted"] == symbols["reference"]
    shift = as_written(finding["shift"])
    widest = max(
        math.hypot(*apply(plus(plus(ours, shift), [-n for n in theirs]), cells["reference"]))
        for ours, theirs in zip(places["predicted"], places["reference"])
    )
    assert widest <= tolerance + 1e-6 and abs(widest - finding["distance"]) < 1e-6

    if "scale" in finding:
        cells["predicted"] = [[Fraction(finding["scale"]) * n for n in axis] for axis in cells["predicted"]]
        assert abs(abs(determinant(cells["predicted"]) / determinant(cells["reference"])) - 1) < 1e-9

    reported = finding["strain_percent"] / 100
    assert reported <= strain + 1e-6
    assert is_strain_under(*cells.values(), reported + 1e-6)
    assert not is_strain_under(*cells.values(), reported - 1e-6)
