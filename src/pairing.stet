// Pairs the atoms of two crystals, once their cells have been lined up.
import graph
import extra/space { Mat3 }
import ./assignment { Budget, Choice, least_gain }
import ./balls { Ball }
import ./cells { Vector }
import ./crystals { Crystal }
import ./integers { Basis, Steps, nearest_int }
import ./neighbors { Neighbor, Spot }
import ./transformations { Placed }

// New axes for each crystal, which give two repeated cells of nearly the same shape.
pub data Alignment { predicted_axes: Basis, reference_axes: Basis }

pub data Link { predicted: Placed, partner: Neighbor }

// `shift` is in fractions of the reference's own cell, and leaves no gap wider than `distance`.
pub data Pairing { alignment: Alignment, links: List<Link>, shift: Vector, distance: F64 }

// Finds the closest pairing within `widest` Å, and says whether the budget let it try them all. Of
// alignments that pair equally well, the first is kept. No like atoms of the reference are closer
// than `spacing` Å.
pub fn closest(
  predicted: Crystal,
  reference: Crystal,
  spacing: F64,
  alignments: [Alignment],
  widest: F64,
  budget: Budget,
) -> (Pairing?, Bool) {
  var best: Pairing? = none, is_complete = true
  var sieve = Sieve.new(predicted)
  for limit in widening_limits(widest, spacing) {
    var left = budget
    for alignment in alignments {
      next = limit_after(best, limit) else break
      overlay = Overlay.new(predicted, reference, alignment)
      found = if is_crowded(spacing, next) {
        overlay.best_crowded_pairing(next, edit left)
      } else {
        overlay.best_pairing(next, edit sieve)
      }

      if found is not none { best = found }
    }

    // Each try covers all that the narrower ones did, so only the last one's budget counts.
    is_complete = not left.is_overdrawn()
    if best is not none { break }
  }

  (best, is_complete)
}

// Whether an atom's nearest partner could be the wrong one, if like atoms are `spacing` Å apart.
fn is_crowded(spacing: F64, limit: F64) -> Bool { spacing <= 4.0 * limit }

// A wide limit leaves crowded atoms so many ways to be paired that the budget could go on poor
// ones. So the first try is at one where they aren't crowded, or at about 0.05 Å, and the rest
// widen it.
fn widening_limits(widest: F64, spacing: F64) -> List<F64> {
  var limits: List<F64> = [widest]
  while is_crowded(spacing, limits[0]) and limits[0] > 0.05 { limits.insert(0, limits[0] / 1.5) }

  limits
}

// The limit for the next try, or none if `best` can't be bettered.
fn limit_after(best: Pairing?, limit: F64) -> F64? {
  some(known) = best else return limit
  if known.distance > least_gain { known.distance - least_gain } else { none }
}

// The predicted crystal's repeated cell, laid over the reference.
pub type Overlay {
  predicted: read Crystal,
  reference: read Crystal,
  alignment: Alignment,
  to_reference: Mat3<F64>,
  copies: List<Steps>,
}

pub fn Overlay.new(predicted: Crystal, reference: Crystal, alignment: Alignment) -> Overlay {
  Overlay {
    predicted,
    reference,
    alignment,
    to_reference: alignment.reference_axes.floats().times(alignment.predicted_axes.inverse()),
    copies: alignment.predicted_axes.cells(),
  }
}

// Finds the pairing whose widest gap is least, if that's no more than `limit`. One atom has to be
// paired with some atom of its element, so it tries each of those. The rest get their nearest
// partners, which is only sure to be best if the reference isn't crowded.
fn Overlay.best_pairing(self, limit: F64, edit sieve: Sieve) -> Pairing? {
  var best: Pairing? = none
  var is_twin = List.filled(@reference.spots.size, false)
  for target in @reference.anchors {
    if is_twin[target] { continue }
    widest = limit_after(best, limit) else break
    shift = @shift_onto(@predicted.anchors[0], target)
    @mark_twins(shift, widest, edit is_twin)
    if sieve.sift(self, shift, widest) == :ruled_out { continue }

    pairing = @pairing_at(target, widest) else continue
    if pairing.distance <= widest { best = pairing }
  }

  best
}

// When `shift` puts the anchor on a target, its other copies land near that target's twins, which
// needn't be tried. Take any pairing within `limit` that joins the anchor to a twin. Moving the
// prediction by one of its own cells leaves it the same crystal, so the same gaps can join the copy
// to the twin instead. The anchor's partner is then within four limits of the target, and so is the
// target itself, since the reference isn't crowded. So a twin does no better than its target.
fn Overlay.mark_twins(self, shift: Vector, limit: F64, edit is_twin: [Bool]) {
  for cell in @copies[1..] {
    landed = @landing(Placed { atom: @predicted.anchors[0], cell }, shift)
    twin = @reference.grid.nearest(landed, 2.0 * limit) else return
    is_twin[twin.placed.atom] = true
  }
}

// Rules out a shift from a few of its gaps, since a sheet in a vacuum has a great many shifts that
// are nearly good enough. It looks first at the predicted atoms that were last out of place, as
// they're likely to be again. That order saves time, and never changes a pairing.
type Sieve { atoms: List<Int> }

type Sifted = ruled_out | possible

fn Sieve.new(predicted: Crystal) -> Sieve {
  Sieve { atoms: List.filled_by(predicted.spots.size, atom => atom) }
}

// A shift is ruled out as soon as some gaps to nearest partners fit in no ball of radius `limit`.
fn Sieve.sift(edit self, overlay: Overlay, shift: Vector, limit: F64) -> Sifted {
  var outliers: List<Vector> = [Vector.zero()], center = Vector.zero()
  for cell in overlay.copies {
    for at in 0..@atoms.size {
      landed = overlay.landing(Placed { atom: @atoms[at], cell }, shift)
      partner = overlay.reference.grid.nearest(landed, 2.0 * limit) else return :ruled_out
      if (partner.gap - center).length() <= limit { continue }

      @atoms[..at + 1].rotate_right(1)  // This brings it to the front.
      outliers.push(partner.gap)
      ball = balls.smallest_around(outliers)
      if ball.radius > limit + transformations.rounding { return :ruled_out }
      center = ball.center
    }
  }

  :possible
}

// Looking up an atom's neighbors and numbering them takes about this many steps for each.
const steps_per_neighbor = 20

// Does what `best_pairing` does, however crowded the reference is. If that overdraws the budget,
// the result is only the best so far.
fn Overlay.best_crowded_pairing(self, limit: F64, edit budget: Budget) -> Pairing? {
  var best: Pairing? = none
  for shift in @anchor_shifts() {
    widest = limit_after(best, limit) else break
    links = @links_within(shift, 2.0 * widest, edit budget) else continue
    (slots, _) = @slots(links.map(((_, link)) => link))
    choices = List.filled_by(links.size, id => {
      Choice { id, atom: links[id].0, partner: slots[id], gap: links[id].1.partner.gap }
    })

    size = @copies.size * @predicted.spots.size
    found = assignment.closest(choices, size, widest, edit budget) else continue
    best = @pairing(found.chosen.map(choice => links[choice.id].1), shift, found.ball)
  }

  best
}

// Every pairing, moved by whole cells, has a gap of zero at one of these shifts. Either crystal's
// first anchor could be put on each of the other's, so this takes the way with fewer.
fn Overlay.anchor_shifts(self) -> List<Vector> {
  (ours, theirs) = (@predicted.anchors, @reference.anchors)
  if theirs.size <= ours.size { return theirs.map(target => @shift_onto(ours[0], target)) }
  ours.map(anchor => @shift_onto(anchor, theirs[0]))
}

// Links each atom of the repeated cell, by its number, to all its possible partners. Returns none
// if an atom has no partner, or the budget runs out.
fn Overlay.links_within(
  self,
  shift: Vector,
  reach: F64,
  edit budget: Budget,
) -> List<(Int, Link)>? {
  var links = List<(Int, Link)>()
  for at, cell in @copies {
    for atom in 0..@predicted.spots.size {
      (predicted, before) = (Placed { atom, cell }, links.size)
      @reference.grid.each_near(@landing(predicted, shift), reach, partner => {
        links.push((at * @predicted.spots.size + atom, Link { predicted, partner }))
      })

      count = links.size - before
      if not budget.spend(steps_per_neighbor * (count + 1)) or count == 0 { return none }
    }
  }

  links
}

// Puts the predicted crystal's first anchor on `target`, and pairs the rest. If some shift brings
// every pair within `limit`, then this one brings them within twice that. The result may be wider,
// and among crowded atoms it's a quick guess.
pub fn Overlay.pairing_at(self, target: Int, limit: F64) -> Pairing? {
  shift = @shift_onto(@predicted.anchors[0], target)
  reach = 2.0 * limit

  var links = List<Link>()
  for cell in @copies {
    for atom in 0..@predicted.spots.size {
      predicted = Placed { atom, cell }
      partner = try @reference.grid.nearest(@landing(predicted, shift), reach)
      links.push(Link { predicted, partner })
    }
  }

  if @slots(links).1 < links.size { links = try @untangled(links, shift, reach) }
  @pairing(links, shift, balls.smallest_around(links.map(link => link.partner.gap)))
}

// `ball` is around the links' gaps at this shift.
fn Overlay.pairing(self, take links: List<Link>, shift: Vector, ball: Ball) -> Pairing {
  Pairing {
    alignment: @alignment,
    links,
    shift: shift + cells.inverse(@reference.cell).apply(ball.center),
    distance: ball.radius,
  }
}

fn Overlay.shift_onto(self, anchor: Int, target: Int) -> Vector {
  @reference.spots[target].position - @to_reference.apply(@predicted.spots[anchor].position)
}

fn Overlay.landing(self, placed: Placed, shift: Vector) -> Spot {
  spot = @predicted.spots[placed.atom]
  Spot { ..spot, position: @to_reference.apply(spot.position + placed.cell.floats()) + shift }
}

// Numbers the atoms of the reference's repeated cell that the links lead to. Returns each link's
// number, and how many different ones there are.
fn Overlay.slots(self, links: [Link]) -> (List<Int>, Int) {
  inverse = @alignment.reference_axes.scaled_inverse()
  count = @alignment.reference_axes.cell_count()
  var numbers = Map<Placed, Int>(), slots = List<Int>()
  for link in links {
    placed = link.partner.placed
    key = Placed { ..placed, cell: inverse.apply(placed.cell).map(n => n.floor_mod(count)) }
    next = numbers.size
    slots.push(numbers.get_or_insert(key, next))
  }

  (slots, numbers.size)
}

// When two atoms have the same nearest partner, this finds the one-to-one pairing within reach that
// has the least sum of squared gaps.
fn Overlay.untangled(self, links: [Link], shift: Vector, reach: F64) -> List<Link>? {
  var choices = List<Link>(), choosers = List<Int>()
  for at, link in links {
    @reference.grid.each_near(@landing(link.predicted, shift), reach, partner => {
      choices.push(Link { ..link, partner })
      choosers.push(at)
    })
  }

  size = links.size
  (slots, slot_count) = @slots(choices)
  if slot_count < size { return none }

  // One unit flows from the source to each predicted atom, and on through its partner to the sink.
  (source, sink) = (2 * size, 2 * size + 1)
  var edges = List.filled_by(choices.size, at => (choosers[at], size + slots[at]))
  var costs = choices.map(choice => {
    u32(nearest_int(1e9 * choice.partner.gap.length_squared() / (reach * reach)))
  })

  for at in 0..size { edges.extend([(source, at), (size + at, sink)]) }
  costs.grow_to(edges.size, 0)
  network = graph.Network.from_edges(2 * size + 2, edges) else panic("too many atoms to pair")
  flow = network.min_cost_flow(source, sink, List.filled(edges.size, u32(1)), costs, size)
  if flow.total < size { return none }

  var chosen = List<Link>()
  for at, choice in choices {
    if flow.edge_flows[at] > 0 { chosen.push(choice) }
  }

  chosen
}
