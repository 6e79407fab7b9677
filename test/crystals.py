"""Makes crystals for the scripts, and writes them in other ways."""
import math

from arithmetic import apply, determinant, exact_inverse, inverse, plus, times

METALS = "Li Na K Mg Ca Sr Ba Ti Zr V Nb Cr Mn Fe Co Ni Cu Zn Al Ga".split()


def random_crystal(rng, name, symbols):
    """About 15 cubic angstroms for each atom."""
    edge = (15 * len(symbols)) ** (1 / 3)
    cell = [[edge * ((i == j) + rng.uniform(-0.15, 0.15)) for j in range(3)] for i in range(3)]
    atoms = [[symbol] + [round(rng.random(), 8) for _ in range(3)] for symbol in symbols]
    return {"id": name, "cell": cell, "atoms": atoms}


def sheet(name, size, height, move=lambda: (0, 0, 0), symbols="CC"):
    """Graphene's arrangement, `size` cells each way. `move` gives each atom's move, in fractions."""
    edge = 2.46 * size
    atoms = [
        [symbol] + plus([(i + u) / size, (j + v) / size, 0.5], move())
        for i in range(size)
        for j in range(size)
        for symbol, (u, v) in zip(symbols, [(0, 0), (1 / 3, 2 / 3)])
    ]
    return {"id": name, "cell": [[edge, 0, 0], [-edge / 2, edge * 0.8660254, 0], [0, 0, height]], "atoms": atoms}


def random_axes(rng, most):
    while True:
        axes = [[rng.randint(-2, 2) for _ in range(3)] for _ in range(3)]
        if 1 <= abs(determinant(axes)) <= most:
            return axes


def repeated(crystal, axes):
    exact, to_new = exact_inverse(axes), inverse(axes)
    corners, edge = {(0, 0, 0)}, [(0, 0, 0)]
    for corner in edge:
        for step in exact:
            neighbor = tuple(n % 1 for n in plus(corner, step))
            if neighbor not in corners:
                corners.add(neighbor)
                edge.append(neighbor)
    atoms = [
        [atom[0]] + [float(n) % 1 for n in plus(apply(atom[1:], to_new), corner)]
        for corner in edge
        for atom in crystal["atoms"]
    ]
    return {**crystal, "cell": times(axes, crystal["cell"]), "atoms": atoms}


def disguised(rng, crystal, noise=0):
    """Moves each atom by up to `noise` angstroms, shifts the origin and shuffles the atoms."""
    to_fractions, shift = inverse(crystal["cell"]), [rng.random() for _ in range(3)]
    atoms = []
    for symbol, *position in crystal["atoms"]:
        move = [rng.uniform(-1, 1) * noise / math.sqrt(3) for _ in range(3)]
        atoms.append([symbol] + plus(plus(position, shift), apply(move, to_fractions)))
    rng.shuffle(atoms)
    return {**crystal, "atoms": atoms}


def strained(rng, crystal, most):
    """Stretches or squeezes the cell by up to `most` along each of x, y and z."""
    factors = [(1 + most) ** rng.uniform(-1, 1) for _ in range(3)]
    return {**crystal, "cell": [[n * f for n, f in zip(row, factors)] for row in crystal["cell"]]}


def resized(crystal, factor):
    return {**crystal, "cell": [[n * factor for n in axis] for axis in crystal["cell"]]}
