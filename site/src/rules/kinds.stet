// The kinds of chocolate. A color is written as in CSS.

pub table Kind | label: Str          | color: u32 {
  dark         | "Dark square"       | 0x3f2016
  milk         | "Milk truffle"      | 0x99582f
  caramel      | "Gold caramel"      | 0xf2ae2e
  white        | "White swirl"       | 0xfff0d2
  rose         | "Rose cream"        | 0xf78fb3
  cherry       | "Cherry heart"      | 0xdb1f35
  pistachio    | "Pistachio diamond" | 0x84c254
  blueberry    | "Blueberry gem"     | 0x3b6fdc
}

pub const kind_count = Kind.all.size
