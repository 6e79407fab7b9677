// Disordered crystals can't be compared, but a prediction may be an ordered form of one.
import ./structures { Atom, Structure }

// Whether a crystal has each element, by atomic number.
pub type ElementSet = [Bool; 119]

pub data Disordered { name: Text, elements: ElementSet, reason: Text }

pub fn elements_of(atoms: [Atom]) -> ElementSet {
  claim every element in 0..119 {
    result[element] == atoms.any(atom => atom.element == element)
  }

  var is_there = [false; 119]
  for atom in atoms { is_there[atom.element] = true }

  is_there
}

// Names the references that have exactly these atoms' elements, in the collection's order.
pub spec fn names_for(atoms: [Atom], references: [Disordered]) -> [Text] {
  references.filter(one => has_elements(one, atoms)).map(one => one.name)
}

spec fn has_elements(reference: Disordered, atoms: [Atom]) -> Bool {
  every element in 0..119 {
    reference.elements[element] == atoms.any(atom => atom.element == element)
  }
}

pub fn names_for_each(predicted: [Structure], references: [Disordered]) -> List<List<Text>> {
  claim result.size == predicted.size
  claim every at, structure in predicted { result[at] == names_for(structure.atoms, references) }

  groups = references.group_by(one => one.elements)
  predicted.map(structure => {
    alike = groups.get(elements_of(structure.atoms)) else return []
    alike.map(one => one.name)
  })
}
