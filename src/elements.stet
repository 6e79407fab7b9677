// The periodic table. Only real symbols are accepted, since a typo would make a crystal look new.

// An atomic number.
pub type Element = Int where 1 <= it <= 118

const periods = """
  H He
  Li Be B C N O F Ne
  Na Mg Al Si P S Cl Ar
  K Ca Sc Ti V Cr Mn Fe Co Ni Cu Zn Ga Ge As Se Br Kr
  Rb Sr Y Zr Nb Mo Tc Ru Rh Pd Ag Cd In Sn Sb Te I Xe
  Cs Ba La Ce Pr Nd Pm Sm Eu Gd Tb Dy Ho Er Tm Yb Lu Hf Ta W Re Os Ir Pt Au Hg Tl Pb Bi Po At Rn
  Fr Ra Ac Th Pa U Np Pu Am Cm Bk Cf Es Fm Md No Lr Rf Db Sg Bh Hs Mt Ds Rg Cn Nh Fl Mc Lv Ts Og
  """

const symbols: List<Text> = periods.words().map(word => "{word}")
const numbers: Map<Text, Int> = Map.of_pairs(List.filled_by(118, at => (symbols[at], at + 1)))

pub fn from_symbol(text: Str) -> Element? { Element.of(try numbers.get(text)) }

pub fn symbol(element: Element) -> Str { symbols[element - 1] }

expect from_symbol(symbol(each(1..=118))) is not none
expect ["H", "Fe", "Au", "U", "Og"].filter_map(text => from_symbol(text)) == [1, 26, 79, 92, 118]
expect from_symbol(each("CL", "cl", "X", "")) is none
