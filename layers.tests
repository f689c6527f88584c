import ./samples { mud, sample_materials, shea }

// Has 20 units of brick, then 3 of hard plaster, and 5 of soft plaster on the outside.
fn two_coats() -> Layers {
  var layers = Layers.new(20)
  layers.add_coat(Coat { mix: shea, thickness: 3, season: 0 })
  layers.add_coat(Coat { mix: mud, thickness: 5, season: 1 })
  layers
}

fn left_after(wear: Size) -> (Int, List<Int>) {
  var layers = two_coats()
  _ = layers.erode(wear, sample_materials)
  (layers.brick, layers.coats.map(laid => Int(laid.coat.thickness)))
}

test left_after {
  9         => (20, [3, 5])
  10        => (20, [3, 4])
  50        => (20, [3])
  149       => (20, [3])
  150       => (20, [2])
  350       => (20, [])
  400       => (19, [])
  1_000_000 => (0, [])
}

test "many light storms wear as much as one heavy one" (wears: List<u8>) {
  var gradual = two_coats(), sudden = two_coats()
  for wear in wears { _ = gradual.erode(wear, sample_materials) }
  _ = sudden.erode(wears.sum(wear => Int(wear)), sample_materials)
  expect gradual == sudden
}

test "a new coat doesn't inherit the wear of the one beneath" {
  var layers = two_coats()
  _ = layers.erode(149, sample_materials)
  layers.add_coat(Coat { mix: mud, thickness: 4, season: 2 })
  _ = layers.erode(9, sample_materials)
  expect layers.thickness == 27
}
