import ./samples { flat, hard }

fn new_bar(material: Material, pieces: [Length]) -> Cutting {
  Cutting { label: none, bar: Bar.sawn(material, 6000, 3, pieces) else panic("they fit") }
}

test "a list with a piece too few, too many or of the wrong steel isn't exact" {
  mild = flat()
  needs = [Need { part: "", piece: Piece { material: mild, length: 900 }, quantity: 3, cut: 1 }]
  expect is_exact([new_bar(mild, [900]), new_bar(mild, [900])], needs)
  expect not is_exact([new_bar(mild, [900])], needs)
  expect not is_exact([new_bar(mild, [900, 900, 900])], needs)
  expect not is_exact([new_bar(mild, [900, 900, 50])], needs)
  expect not is_exact([new_bar(mild, [900]), new_bar(hard(), [900])], needs)
  expect not is_exact([new_bar(Material { ..mild, section: "flat 50x12" }, [900, 900])], needs)
}
