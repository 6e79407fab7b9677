{"id": "rock salt", "cell": [[0, 2.82, 2.82], [2.82, 0, 2.82], [2.82, 2.82, 0]], "atoms": [["Na", 0, 0, 0], ["Cl", 0.5, 0.5, 0.5]]}
{"id": "copper", "cell": [[0, 1.805, 1.805], [1.805, 0, 1.805], [1.805, 1.805, 0]], "atoms": [["Cu", 0, 0, 0]]}
{"id": "cubic perovskite", "cell": [[4, 0, 0], [0, 4, 0], [0, 0, 4]], "atoms": [["Ba", 0, 0, 0], ["Ti", 0.5, 0.5, 0.5], ["O", 0.5, 0.5, 0], ["O", 0.5, 0, 0.5], ["O", 0, 0.5, 0.5]]}
