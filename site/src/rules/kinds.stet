// The kinds of chocolate. A color is written as in CSS.

pub table Kind | label: Str          | short_label: Str | color: u32 {
  dark         | "Dark square"       | "Dark"           | 0x3f2016
  milk         | "Milk truffle"      | "Milk"           | 0x99582f
  caramel      | "Gold caramel"      | "Caramel"        | 0xf2ae2e
  white        | "White swirl"       | "White"          | 0xfff0d2
  rose         | "Rose cream"        | "Rose"           | 0xf78fb3
  cherry       | "Cherry heart"      | "Cherry"         | 0xdb1f35
  pistachio    | "Pistachio diamond" | "Pistachio"      | 0x84c254
  blueberry    | "Blueberry gem"     | "Blueberry"      | 0x3b6fdc
}

pub const kind_count = Kind.all.size
