{"id": "run-1", "cell": [[5.69, 0, 0], [0, 5.69, 0], [0, 0, 5.69]], "atoms": [["Cl", 0.1, 0, 0], ["Cl", 0.1, 0.5, 0.5], ["Cl", 0.6, 0, 0.5], ["Cl", 0.6, 0.5, 0], ["Na", 0.6, 0.5, 0.5], ["Na", 0.6, 0, 0], ["Na", 0.1, 0.5, 0], ["Na", 0.1, 0, 0.504]]}
{"id": "run-2", "cell": [[3.97, 0, 0], [0, 3.97, 0], [0, 0, 4.2]], "atoms": [["Ba", 0, 0, 0], ["Ti", 0.5, 0.5, 0.53], ["O", 0.5, 0.5, -0.04], ["O", 0.5, 0, 0.475], ["O", 0, 0.5, 0.475]]}
{"id": "run-3", "cell": [[2.553, 0, 0], [-1.2765, 2.211, 0], [0, 0, 4.169]], "atoms": [["Cu", 0.333333, 0.666667, 0.25], ["Cu", 0.666667, 0.333333, 0.75]]}
{"id": "run-4", "cell": [[4.12, 0, 0], [0, 4.12, 0], [0, 0, 4.12]], "atoms": [["Cs", 0, 0, 0], ["Cl", 0.5, 0.5, 0.5]]}
