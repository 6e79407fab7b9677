// Gives each atom a partner of its own, so that the gaps between them fit in the smallest ball.
//
// At any one shift that's a bipartite matching. Where there's none, some atoms have too few
// partners in reach, so one of their farther choices has to be used. Trying each of those in turn
// moves the shift, and narrows the choices that are left.
import ./balls { Ball }
import ./cells { Vector }

// A pairing has to be closer by this many Å to be worth looking for.
pub const least_gain = 0.0005

// Work is counted in steps and not in seconds, so that the same crystals always get the same
// answer. A step is about what it takes to look at one choice.
pub data Budget { steps: Int }

// Returns false if the work can't be afforded. From then on the budget is overdrawn.
pub fn Budget.spend(edit self, steps: Int) -> Bool {
  @steps -= steps
  not @is_overdrawn()
}

pub fn Budget.is_overdrawn(self) -> Bool { @steps < 0 }

const steps_per_offer = 4
const steps_per_ball = 200

// Atoms and partners are each numbered from 0. `id` is for the caller.
pub data Choice { id: Int, atom: Int, partner: Int, gap: Vector }

// A choice for each atom, in order, and the smallest ball around their gaps.
pub data Assignment { chosen: List<Choice>, ball: Ball }

// Finds an assignment within `limit` that's as close, to within `least_gain`, as any that has a gap
// of zero. If that overdraws the budget, it's only the best so far. The choices are in order of
// atom, and there are `size` atoms and as many partners.
pub fn closest(choices: [Choice], size: Int, limit: F64, edit budget: Budget) -> Assignment? {
  var search = Search { size, limit, best: none }
  search.explore([Vector.zero()], choices, edit budget)
  search.best
}

type Search { size: Int, limit: F64, best: Assignment? }

// Covers every assignment whose gaps fit in one ball with those of `core`.
fn Search.explore(edit self, core: [Vector], choices: [Choice], edit budget: Budget) {
  if not budget.spend(steps_per_ball) { return }
  ball = balls.smallest_around(core)
  while ball.radius <= @limit and budget.spend(choices.size) {
    // A ball of the largest size that holds the core has its center this near to the smallest's.
    leeway = (@limit * @limit - ball.radius * ball.radius).sqrt()
    var left = choices.filter(choice => {
      (choice.gap - ball.center).length() <= @limit + leeway
        and core.all(gap => (choice.gap - gap).length() <= 2.0 * @limit)
    })

    match take attempt(left, @size, Ball { ..ball, radius: @limit }, edit budget) {
      :assigned(chosen) => {
        found = Assignment { ball: balls.smallest_around(chosen.map(choice => choice.gap)), chosen }
        @limit = found.ball.radius - least_gain
        @best = found
      }
      :needs_one_of(ways_out) => {
        for way in ways_out {
          if not budget.spend(left.size) { return }
          @explore(core + [way.gap], left, edit budget)
          left.retain(choice => choice.id != way.id)
        }

        return
      }
    }
  }
}

// The choices that are needed are outside the ball, with the nearest first. If there are none, no
// assignment is possible or the budget ran out.
type Attempt = assigned(List<Choice>) | needs_one_of(List<Choice>)

// A choice's distance from the ball's center, and its place in the list.
data Offer { distance: F64, at: Int }

fn is_nearer(one: Offer, other: Offer) -> Bool { one.distance < other.distance }

// Assigns the atoms with choices that are inside the ball, as near to its center as they can be.
fn attempt(choices: [Choice], size: Int, ball: Ball, edit budget: Budget) -> Attempt {
  offers = List.filled_by(choices.size, at => {
    Offer { distance: (choices[at].gap - ball.center).length(), at }
  })

  by_atom = offers.chunks_by(offer => choices[offer.at].atom)
  if by_atom.size < size { return :needs_one_of([]) }

  // The atom that's farthest from any partner moves the shift the most, so it's settled first.
  farthest = by_atom.max_by(own => least_distance(own)) else panic("there is an atom")
  if least_distance(farthest) > ball.radius { return needs_one_of(farthest, choices) }

  var matching = Matching { held: List.filled(size, none), holders: List.filled(size, none) }
  for newcomer in 0..size {
    // An atom whose partner is asked for goes looking for another.
    var asked = Map<Int, Choice>(), waiting = Heap<Offer>(), seeker = newcomer
    loop {
      if not budget.spend(steps_per_offer * by_atom[seeker].size) { return :needs_one_of([]) }
      for offer in by_atom[seeker] { waiting.push(offer, is_nearer) }
      while waiting.peek() is some(offer) and asked.has(choices[offer.at].partner) {
        waiting.pop(is_nearer)
      }

      nearest = waiting.peek() else return :needs_one_of([])
      if nearest.distance > ball.radius {
        waiting.retain(offer => not asked.has(choices[offer.at].partner), is_nearer)
        return needs_one_of(waiting.unordered(), choices)
      }

      choice = choices[nearest.at]
      asked[choice.partner] = choice
      seeker = matching.holders[choice.partner] else {
        matching.grant(choice, asked)
        break
      }
    }
  }

  :assigned(matching.held.map(choice => choice else panic("each atom was given a partner")))
}

fn least_distance(offers: [Offer]) -> F64 {
  offers.min_by(offer => offer.distance)?.distance else panic("there is an offer")
}

fn needs_one_of(offers: [Offer], choices: [Choice]) -> Attempt {
  :needs_one_of(offers.sorted_by(offer => offer.distance).map(offer => choices[offer.at]))
}

// Each atom's choice, and each partner's atom.
type Matching { held: List<Choice?>, holders: List<Int?> }

// Gives an atom a free partner, and passes its old one to the atom that asked for it, and so on.
fn Matching.grant(edit self, free: Choice, asked: Map<Int, Choice>) {
  var choice = free
  loop {
    @holders[choice.partner] = choice.atom
    given_up = replace(edit @held[choice.atom], choice) else return
    choice = asked[given_up.partner]
  }
}
