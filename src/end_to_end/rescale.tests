// Comparing at equal volume, with --rescale.
import server/scenarios
import /src/main { with_tool }
import ./helpers { boxed, report_on }

const bent_atoms = `["Li",0,0,0],["Al",0.4,0.338,0.2],["Si",0.2,0.6,0.55]`

test "--rescale matches a crystal at the wrong size, and always gives the factor" with scenarios {
  with_tool(() => {
    (reference, large) = (boxed("known", "4 5 6"), boxed("large", "4.2 5.25 6.3"))
    expect report_on([reference], [large]) == """
      large (AlLiSi): near match
        near match with known: atoms within 0.000 Å, strain 5.00%
          axes (a, b, c) -> (a, b, c), shift (0.0000, 0.0000, 0.0000), 3 pairs

      """
    runs = [large, boxed("small", "3.84 4.8 5.76"), boxed("same", "4 5 6")]
    expect report_on([reference], runs, "--rescale") == """
      large (AlLiSi): match
        match with known: atoms within 0.000 Å, strain 0.00%, scaled by 0.9524
          axes (a, b, c) -> (a, b, c), shift (0.0000, 0.0000, 0.0000), 3 pairs
      small (AlLiSi): match
        match with known: atoms within 0.000 Å, strain 0.00%, scaled by 1.0417
          axes (a, b, c) -> (a, b, c), shift (0.0000, 0.0000, 0.0000), 3 pairs
      same (AlLiSi): match
        match with known: atoms within 0.000 Å, strain 0.00%, scaled by 1.0000
          axes (a, b, c) -> (a, b, c), shift (0.0000, 0.0000, 0.0000), 3 pairs

      """
  })
}

// Without --rescale, "squeezed" is a match at 2.8%.
test "the strain is what's left after scaling, even if that's more" with scenarios {
  with_tool(() => {
    runs = [
      boxed("c up 4%", "4 5 6.24"),
      boxed("c up 6%", "4 5 6.36"),
      boxed("squeezed", "4.112 4.88 5.856"),
      boxed("c up 20%", "4 5 7.2"),
      boxed("other", "4.2 5.25 6.3", `["Li",0,0,0],["Al",0.4,0.3,0.2]`),
    ]

    expect report_on([boxed("known", "4 5 6")], runs, "--rescale") == """
      c up 4% (AlLiSi): match
        match with known: atoms within 0.000 Å, strain 2.65%, scaled by 0.9870
          axes (a, b, c) -> (a, b, c), shift (0.0000, 0.0000, 0.0000), 3 pairs
      c up 6% (AlLiSi): near match
        near match with known: atoms within 0.000 Å, strain 3.96%, scaled by 0.9808
          axes (a, b, c) -> (a, b, c), shift (0.0000, 0.0000, 0.0000), 3 pairs
      squeezed (AlLiSi): near match
        near match with known: atoms within 0.000 Å, strain 3.52%, scaled by 1.0070
          axes (a, b, c) -> (a, b, c), shift (0.0000, 0.0000, 0.0000), 3 pairs
      c up 20% (AlLiSi): no match found (compared with 1 reference)
      other (AlLi): no match found (no reference has this composition)

      """
  })
}

test "a rescaled prediction's distances are measured in the reference's cell" with scenarios {
  with_tool(() => {
    run = boxed("run", "4.32 5.4 6.48", bent_atoms)
    expect report_on([boxed("known", "4 5 6")], [run], "--rescale --strain 0.5") == """
      run (AlLiSi): match
        match with known: atoms within 0.095 Å, strain 0.00%, scaled by 0.9259
          axes (a, b, c) -> (a, b, c), shift (0.0000, -0.0190, 0.0000), 3 pairs

      """
  })
}

test "the factor goes by the volume per atom, and not by the cell's" with scenarios {
  with_tool(() => {
    atoms = `["Li",0,0,0],["Al",0.2,0.3,0.2],["Si",0.1,0.6,0.55],`
      + `["Li",0.5,0,0],["Al",0.7,0.3,0.2],["Si",0.6,0.6,0.55]`
    run = boxed("doubled", "8.48 5.3 6.36", atoms)
    expect report_on([boxed("known", "4 5 6")], [run], "--rescale") == """
      doubled (AlLiSi): match
        match with known: atoms within 0.000 Å, strain 0.00%, scaled by 0.9434
          axes (a, b, c) -> (2a, b, c), shift (0.0000, 0.0000, 0.0000), 6 pairs

      """
  })
}

test "--json has a scale after the strain, but only with --rescale" with scenarios {
  with_tool(() => {
    (reference, run) =
      (boxed("known", "3 4 5", `["Cu",0,0,0]`), boxed("run", "3 4 5", `["Cu",0,0,0]`))
    line = `{"id":"run","formula":"Cu","verdict":"match","same_composition":1,"compared":1,`
      + `"search_complete":true,"findings":[{"reference":"known","verdict":"match","distance":0,`
      + `"strain_percent":0,"scale":1,"predicted_axes":[[1,0,0],[0,1,0],[0,0,1]],`
      + `"reference_axes":[[1,0,0],[0,1,0],[0,0,1]],"shift":[0,0,0],"pairs":[{"predicted":0,`
      + `"predicted_cell":[0,0,0],"reference":0,"reference_cell":[0,0,0]}]}],"disordered":[]}`
      + "\n"
    expect report_on([reference], [run], "--rescale --json") == line
    expect report_on([reference], [run], "--json") == line.replace(`"scale":1,`, "")
  })
}

test "a crystal that's held at several pressures is listed by the least change of size"
    with scenarios {
  with_tool(() => {
    references = [
      boxed("bent", "4.1 5.125 6.15", bent_atoms),
      boxed("10 GPa", "3.8 4.75 5.7"),
      boxed("0 GPa", "4 5 6"),
      boxed("hot", "4.16 5.2 6.24"),
      boxed("0 GPa again", "4 5 6"),
    ]

    expect report_on(references, [boxed("run", "4.1 5.125 6.15")], "--rescale") == """
      run (AlLiSi): match
        match with hot: atoms within 0.000 Å, strain 0.00%, scaled by 1.0146
          axes (a, b, c) -> (a, b, c), shift (0.0000, 0.0000, 0.0000), 3 pairs
        match with 0 GPa: atoms within 0.000 Å, strain 0.00%, scaled by 0.9756
          axes (a, b, c) -> (a, b, c), shift (0.0000, 0.0000, 0.0000), 3 pairs
        match with 0 GPa again: atoms within 0.000 Å, strain 0.00%, scaled by 0.9756
          axes (a, b, c) -> (a, b, c), shift (0.0000, 0.0000, 0.0000), 3 pairs
        match with 10 GPa: atoms within 0.000 Å, strain 0.00%, scaled by 0.9268
          axes (a, b, c) -> (a, b, c), shift (0.0000, 0.0000, 0.0000), 3 pairs
        match with bent: atoms within 0.097 Å, strain 0.00%, scaled by 1.0000
          axes (a, b, c) -> (a, b, c), shift (0.0000, 0.0190, 0.0000), 3 pairs

      """
  })
}

// The alloy with more vacuum above it, in a box that's 20 Å high.
const layer_atoms = `["Li",0,0,0],["Al",0.4,0.3,0.06],["Si",0.2,0.6,0.165]`

test "a reference that's ruled out by its empty layers still counts as compared" with scenarios {
  with_tool(() => {
    references = [
      boxed("solid", "4 5 6"),
      boxed("layer", "4 5 20", layer_atoms),
      boxed("solid at 10 GPa", "3.8 4.75 5.7"),
      boxed("warm layer", "4.08 5.1 20.4", layer_atoms),
    ]

    runs = [
      boxed("swollen layer", "4.2 5.25 21.0", layer_atoms),
      boxed("more vacuum", "4 5 40", `["Li",0,0,0],["Al",0.4,0.3,0.03],["Si",0.2,0.6,0.0825]`),
      boxed("swollen solid", "4.2 5.25 6.3"),
    ]

    expect report_on(references, runs, "--rescale") == """
      swollen layer (AlLiSi): match
        match with warm layer: atoms within 0.000 Å, strain 0.00%, scaled by 0.9714
          axes (a, b, c) -> (a, b, c), shift (0.0000, 0.0000, 0.0000), 3 pairs
        match with layer: atoms within 0.000 Å, strain 0.00%, scaled by 0.9524
          axes (a, b, c) -> (a, b, c), shift (0.0000, 0.0000, 0.0000), 3 pairs
      more vacuum (AlLiSi): no match found (compared with 4 references)
      swollen solid (AlLiSi): match
        match with solid: atoms within 0.000 Å, strain 0.00%, scaled by 0.9524
          axes (a, b, c) -> (a, b, c), shift (0.0000, 0.0000, 0.0000), 3 pairs
        match with solid at 10 GPa: atoms within 0.000 Å, strain 0.00%, scaled by 0.9048
          axes (a, b, c) -> (a, b, c), shift (0.0000, 0.0000, 0.0000), 3 pairs

      """
  })
}
