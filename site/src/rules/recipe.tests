pub fn only(wanted: [Kind], is_melting: Bool = false) -> Recipe {
  var kinds = [false; kind_count]
  for kind in wanted { kinds[Int(kind)] = true }
  Recipe { kinds, is_melting }
}
