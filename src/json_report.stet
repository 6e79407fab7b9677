// The report for programs to read: a line of JSON for each prediction, with every pair of atoms.
import json { Json }
import ./comparison { Likeness }
import ./composition
import ./integers { Basis, Steps }
import ./screening { Screening }
import ./structures { Structure }

data Entry is Json {
  id: Text,
  formula: Text,
  verdict: Text,
  same_composition: Int,
  compared: Int,
  search_complete: Bool,
  findings: List<Finding>,
  disordered: List<Text>,
}

data Finding {
  reference: Text,
  verdict: Text,
  distance: F64,
  strain_percent: F64,
  scale: F64?,  // It's left out unless the prediction was rescaled.
  predicted_axes: [[Int; 3]; 3],
  reference_axes: [[Int; 3]; 3],
  shift: [F64; 3],
  pairs: List<Pair>,
}

data Pair { predicted: Int, predicted_cell: [Int; 3], reference: Int, reference_cell: [Int; 3] }

pub fn entry(predicted: Structure, screening: Screening) -> Text {
  line = json.encode(Entry {
    id: predicted.name,
    formula: composition.formula(predicted.atoms),
    verdict: if screening.verdict() is some(closeness) {
      closeness.label
    } else {
      "no match found"
    },
    same_composition: screening.same_composition,
    compared: screening.compared,
    search_complete: screening.is_complete(),
    findings: screening.findings.map(likeness => finding(likeness)),
    disordered: screening.disordered,
  })

  line + "\n"
}

fn finding(likeness: Likeness) -> Finding {
  how = likeness.transformation
  Finding {
    reference: likeness.reference,
    verdict: likeness.closeness.label,
    distance: likeness.distance,
    strain_percent: 100.0 * likeness.strain,
    scale: how.scale,
    predicted_axes: rows(how.predicted_axes),
    reference_axes: rows(how.reference_axes),
    shift: [how.shift.x, how.shift.y, how.shift.z],
    pairs: how.pairs.map(pair => Pair {
      predicted: pair.predicted.atom,
      predicted_cell: row(pair.predicted.cell),
      reference: pair.reference.atom,
      reference_cell: row(pair.reference.cell),
    }),
  }
}

fn row(along: Steps) -> [Int; 3] { [along.x, along.y, along.z] }

fn rows(basis: Basis) -> [[Int; 3]; 3] { [row(basis.a), row(basis.b), row(basis.c)] }
