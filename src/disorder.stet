// Disordered crystals can't be compared, but a prediction may be an ordered form of one.
import ./structures { Atom }

// Whether a crystal has each element, by atomic number.
pub type ElementSet = [Bool; 119]

pub data Disordered { name: Text, elements: ElementSet, reason: Text }

pub fn elements_of(atoms: [Atom]) -> ElementSet {
  claim every element in 0..119 {
    result[element] == atoms.any(atom => atom.element == element)
  }

  var is_there = [false; 119]
  for atom in atoms { is_there[atom.element] = true }

  is_there
}

// The references that were set aside, filed by their elements.
pub type Index { groups: Map<ElementSet, List<Disordered>> }

pub fn Index.new(references: [Disordered]) -> Index {
  Index { groups: references.group_by(reference => reference.elements) }
}

// Names those with exactly these atoms' elements, in the collection's order.
pub fn Index.names_for(self, atoms: [Atom]) -> List<Text> {
  alike = @groups.get(elements_of(atoms)) else return []
  alike.map(reference => reference.name)
}
