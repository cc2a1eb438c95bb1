import ./samples { flat, stocked_rack }

test "a label's number isn't used again after its offcut has gone" {
  var rack = stocked_rack()
  expect rack.add(flat(), 900) == 1
  rack.remove(1)
  expect rack.add(flat(), 900) == 2
  expect rack.remove(1) fails :unknown_offcut(1)
  expect rack.measure(1, 800) fails :unknown_offcut(1)
}

test "an offcut of a material that isn't stocked is refused" {
  var rack = stocked_rack()
  expect rack.add(Material { ..flat(), grade: "E205" }, 900) fails :unknown_material(_)
}

test "each of two stocked spellings can still be named" {
  var rack = stocked_rack()
  twins = ["round Ø25", "round ø25"].map(section => Material { ..flat(), section })
  for material in twins { rack.set_stock(material, [6000]) }
  expect twins.map(material => rack.as_stocked(material)) == twins
}
