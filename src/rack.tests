fn flat() -> Material { Material { grade: "E250", section: "flat 50x10" } }

fn stocked_rack() -> Rack {
  var rack = Rack.new(3)
  rack.set_stock(flat(), 6000)
  rack
}

test "a label's number isn't used again after its offcut has gone" {
  var rack = stocked_rack()
  expect rack.add(flat(), 900) == 1
  rack.remove(1)
  expect rack.add(flat(), 900) == 2
  expect rack.remove(1) fails :unknown_offcut(1)
  expect rack.measure(1, 800) fails :unknown_offcut(1)
}

test "an offcut of a material that isn't stocked is refused" {
  var rack = stocked_rack()
  expect rack.add(Material { ..flat(), grade: "E205" }, 900) fails :unknown_material(_)
}
