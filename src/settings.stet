// What a screening is asked to do, and how far it may go.
import ./assignment { Budget }
import ./transformations { Tolerance }

pub data Settings {
  close: Tolerance,        // For a match.
  near: Tolerance,         // For a near match.
  max_repeat: Int,         // How many of one crystal's tiles may make up one of the other's.
  rescales: Bool = false,  // A prediction is first given each reference's volume per atom.
  // This bounds each try at pairing crowded atoms, and by default lasts a few seconds.
  budget: Budget = Budget { steps: 300_000_000 },
}
