"""Checks a finding's transformation by the recipe in README.md, with none of the program's code."""
import math
from collections import Counter
from fractions import Fraction

from arithmetic import apply, determinant, exact_inverse, plus, times


def as_written(numbers):
    return [Fraction(repr(n)) for n in numbers]


def is_never_longer(cell, other, factor):
    """Whether every length in `cell` is under `factor` times that in `other`, by Sylvester's rule."""
    ours, theirs = (times(m, list(zip(*m))) for m in [cell, other])
    m = [[Fraction(factor) ** 2 * t - o for t, o in zip(*rows)] for rows in zip(theirs, ours)]
    return m[0][0] > 0 and m[0][0] * m[1][1] > m[0][1] * m[1][0] and determinant(m) > 0


def is_strain_under(first, second, strain):
    return is_never_longer(first, second, 1 + strain) and is_never_longer(second, first, 1 + strain)


def check_finding(predicted, reference, finding):
    """Works in exact fractions, so it holds however ill-suited to floats the cells are."""
    tolerance, strain = {"match": (0.1, 0.03), "near match": (0.3, 0.09)}[finding["verdict"]]
    places, cells, symbols = {}, {}, {}
    for side, crystal in [("predicted", predicted), ("reference", reference)]:
        axes = finding[side + "_axes"]
        to_new = exact_inverse(axes)
        used = [(pair[side], pair[side + "_cell"]) for pair in finding["pairs"]]
        slots = {(atom, *(n % 1 for n in apply(cell, to_new))) for atom, cell in used}
        assert len(slots) == len(used) == len(crystal["atoms"]) * abs(determinant(axes))
        assert set(Counter(atom for atom, _ in used).values()) == {abs(determinant(axes))}
        symbols[side] = [crystal["atoms"][atom][0] for atom, _ in used]
        positions = [plus(as_written(crystal["atoms"][atom][1:]), cell) for atom, cell in used]
        places[side] = [apply(position, to_new) for position in positions]
        cells[side] = times(axes, [as_written(row) for row in crystal["cell"]])

    assert symbols["predicted"] == symbols["reference"]
    shift = as_written(finding["shift"])
    widest = max(
        math.hypot(*apply(plus(plus(ours, shift), [-n for n in theirs]), cells["reference"]))
        for ours, theirs in zip(places["predicted"], places["reference"])
    )
    assert widest <= tolerance + 1e-6 and abs(widest - finding["distance"]) < 1e-6

    if "scale" in finding:
        cells["predicted"] = [[Fraction(finding["scale"]) * n for n in axis] for axis in cells["predicted"]]
        assert abs(abs(determinant(cells["predicted"]) / determinant(cells["reference"])) - 1) < 1e-9

    reported = finding["strain_percent"] / 100
    assert reported <= strain + 1e-6
    assert is_strain_under(*cells.values(), reported + 1e-6)
    assert not is_strain_under(*cells.values(), reported - 1e-6)
