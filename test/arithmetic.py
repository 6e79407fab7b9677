"""Vectors and 3 by 3 matrices, whose rows are vectors. They work on floats and on fractions."""
from fractions import Fraction


def cross(u, v):
    return [u[1] * v[2] - u[2] * v[1], u[2] * v[0] - u[0] * v[2], u[0] * v[1] - u[1] * v[0]]


def determinant(m):
    return sum(x * y for x, y in zip(m[0], cross(m[1], m[2])))


def inverse(m):
    size = determinant(m)
    columns = [cross(m[1], m[2]), cross(m[2], m[0]), cross(m[0], m[1])]
    return [[column[i] / size for column in columns] for i in range(3)]


def exact_inverse(m):
    return inverse([[Fraction(n) for n in row] for row in m])


def apply(row, m):
    return [row[0] * m[0][i] + row[1] * m[1][i] + row[2] * m[2][i] for i in range(3)]


def times(a, b):
    return [apply(row, b) for row in a]


def plus(u, v):
    return [x + y for x, y in zip(u, v)]
