import ./samples { mud, sample_materials, shea }

// Has 20 units of brick, then 3 of hard plaster, and 5 of soft plaster on the outside.
fn two_coats() -> Layers {
  var layers = Layers.new(20)
  layers.add_coat(Coat { mix: shea, thickness: 3, season: 0 })
  layers.add_coat(Coat { mix: mud, thickness: 5, season: 1 })
  layers
}

fn left_after(water: Size) -> (Int, List<Int>) {
  var layers = two_coats()
  _ = layers.erode(wear_of(water), sample_materials)
  (layers.brick, layers.coats.map(laid => Int(laid.coat.thickness)))
}

test left_after {
  9         => (20, [3, 5])
  10        => (20, [3, 4])
  50        => (20, [3])
  149       => (20, [3])
  150       => (20, [2])
  350       => (20, [])
  400       => (19, [])
  1_000_000 => (0, [])
}

test "many light storms wear as much as one heavy one" (waters: List<u8>) {
  var gradual = two_coats(), sudden = two_coats()
  for water in waters { _ = gradual.erode(wear_of(water), sample_materials) }
  _ = sudden.erode(wear_of(waters.sum(water => Int(water))), sample_materials)
  expect gradual == sudden
}

test "slight wear is blamed once it adds up to a unit of water" {
  var layers = two_coats()
  expect layers.erode(600, sample_materials) == Erosion { water: 0, taken: 0.0 }
  expect layers.erode(399, sample_materials) == Erosion { water: 0, taken: 0.0 }
  expect layers.erode(1, sample_materials) == Erosion { water: 1, taken: 0.1 }
}

test "washing does just what eroding by that much water does" (earlier: u16, water: u16) {
  var washed = two_coats()
  _ = washed.erode(Wear(earlier) * each(1, 7), sample_materials)
  var eroded = copy washed

  taken = washed.wash(water, sample_materials)
  expect eroded.erode(wear_of(water), sample_materials) == Erosion { water, taken }
  expect washed == eroded
}

test "a new coat doesn't inherit the wear of the one beneath" {
  var layers = two_coats()
  _ = layers.erode(wear_of(149), sample_materials)
  layers.add_coat(Coat { mix: mud, thickness: 4, season: 2 })
  _ = layers.erode(wear_of(9), sample_materials)
  expect layers.thickness == 27
}
