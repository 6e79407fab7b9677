expect ["Fe3+", "Fe1", "D", "D1", "Dy", "O2-", "C1A"].map(element_of) == [26, 26, 1, 1, 66, 8, 6]
expect element_of(each("OW1", "FE1", "fe", "Wat", "1H", "T", "")) fails _
