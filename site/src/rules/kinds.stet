// The kinds of chocolate.

pub table Kind | label: Str {
  dark         | "Dark square"
  milk         | "Milk truffle"
  caramel      | "Gold caramel"
  white        | "White swirl"
  rose         | "Rose cream"
  cherry       | "Cherry heart"
  pistachio    | "Pistachio diamond"
  blueberry    | "Blueberry gem"
}

pub const kind_count = Kind.all.size
