// Takes the new bars that a confirmation records as cut out of the yard.
import ./allotment { is_new_bar_of }
import ./cutting_list { Cutting, is_new_bar }
import ./rack { Rack, same_but_yards }
import ./steel { Length, Material }
import ./work { Work }

// A material that isn't counted goes unchecked.
pub fn take_new_bars(edit rack: Rack, sawn: [Work]) {
  claim if succeeds {
    loses_new_bars(old rack, rack, sawn.map(done => cut_bar_of(done)))
  }

  claim same_but_yards(old rack, rack)

  // Bars without --length come first.
  in_turn = sawn.sorted_by(done => done.is_length_given)
  spec cut = in_turn.map(done => cut_bar_of(done))
  for at, done in in_turn {
    invariant loses_right_number(old rack, rack, cut[..at])
    invariant loses_right_lengths(old rack, rack, cut[..at])
    invariant same_but_yards(old rack, rack)

    // Without this step, the proof takes ten times as long.
    prove cut[at] == cut_bar_of(done)
    material = done.cutting.bar.material
    if done.cutting.is_new() and rack.yards.has(material) {
      rack.take_from_yard(material, length_as_counted(rack, done))
    }
  }
}

// A bar that's a little off was most likely counted at its listed length. If the yard has neither,
// it's the real length that has to be received.
fn length_as_counted(rack: Rack, done: Work) -> Length {
  bar = done.cutting.bar
  listed = done.listed_length else return bar.length
  if bar.length == listed { return listed }

  yard = rack.yards[bar.material]
  is_known = rack.stock[bar.material].has(bar.length) or yard.count(bar.length) > 0
  if is_known or yard.count(listed) == 0 { bar.length } else { listed }
}

// A bar as it was cut, and the length that its list gave it.
pub spec data CutBar { cutting: Cutting, listed_length: Length? }

pub spec fn cut_bar_of(done: Work) -> CutBar {
  CutBar { cutting: done.cutting, listed_length: done.listed_length }
}

// Rule 10: each counted material's yard loses one bar for each of its new bars that's cut.
pub spec fn loses_new_bars(was: Rack, now: Rack, cut: [CutBar]) -> Bool {
  loses_right_number(was, now, cut) and loses_right_lengths(was, now, cut)
}

spec fn loses_right_number(was: Rack, now: Rack, cut: [CutBar]) -> Bool {
  every material: Material {
    now.yards.has(material) == was.yards.has(material)
      and if was.yards.has(material) {
        now.yard_total(material)
          == was.yard_total(material)
            - cut.count(bar => is_new_bar(bar.cutting) and bar.cutting.bar.material == material)
      }
  }
}

// Each is of the length that was cut, but for an odd one, which may be of its listed length.
spec fn loses_right_lengths(was: Rack, now: Rack, cut: [CutBar]) -> Bool {
  every material: Material {
    every length: Length {
      extra = extra_loss(was, now, cut, material, length)
      (if extra < 0 { is_odd(now, material, length) })
        and if extra > 0 {
          any bar in cut {
            is_odd_bar(now, bar.cutting, material) and bar.listed_length == length
          }
        }
    }
  }
}

// How many more bars of this length the yard loses than are cut.
spec fn extra_loss(was: Rack, now: Rack, cut: [CutBar], material: Material, length: Length) -> Int {
  if not was.yards.has(material) { return 0 }
  was.in_yard(material, length)
    - now.in_yard(material, length)
    - cut.count(bar => is_new_bar_of(bar.cutting, material, length))
}

// Whether a length isn't stocked, and the yard has none of it left.
spec fn is_odd(rack: Rack, material: Material, length: Length) -> Bool {
  rack.stock.get(material) is some(stocked)
    and not stocked.has(length)
    and rack.in_yard(material, length) == 0
}

spec fn is_odd_bar(rack: Rack, cutting: Cutting, material: Material) -> Bool {
  is_new_bar(cutting)
    and cutting.bar.material == material
    and is_odd(rack, material, cutting.bar.length)
}
