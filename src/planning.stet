// Offers the planner the steel that's free, and checks its list before the rack takes it. Nothing
// about the planner itself is proved.
import ./allotment { on_lists }
import ./batch { Batch }
import ./cutting_list { Cutting, is_new_bar, listed_count, none_would_fit }
import ./job { Need, Piece, uncut_count }
import ./planner { FreeOffcut, Supply }
import ./rack { Rack, only_reserves_offcuts, same_jobs_but, same_saw_stock_and_yards }
import ./steel { Label, Length, Material, Millimeters, Name }
import ./yard { bars_among }

// Makes a cutting list for what a waiting job still needs, and reserves its offcuts.
pub fn plan_job(edit rack: Rack, name: Name) {
  // Rules 3 and 4: the list has as many of each material and length as the job lacks.
  claim if succeeds {
    every piece: Piece {
      listed_count(rack.jobs[name].cuttings, piece) == uncut_count(rack.jobs[name].needs, piece)
    }
  }

  // Rule 5: no piece is on a new bar that would fit on an offcut that's still free, or on what's
  // left of one that the list takes.
  claim if succeeds {
    every _, offcut in rack.offcuts {
      if offcut.reservation is none {
        none_would_fit(rack.jobs[name].cuttings, offcut.material, offcut.length)
      }
    }
  }

  claim if succeeds {
    every cutting in rack.jobs[name].cuttings {
      if not is_new_bar(cutting) {
        none_would_fit(rack.jobs[name].cuttings, cutting.bar.material, cutting.bar.leftover)
      }
    }
  }

  // Rule 8: the list takes the next number.
  claim if succeeds {
    rack.jobs[name].list_number == (old rack).next_list
      and rack.next_list == (old rack).next_list + 1
  }

  // Rule 2: it only takes offcuts that were free.
  claim if succeeds { only_reserves_offcuts(old rack, rack, name) }
  claim if succeeds { rack.jobs[name].needs == (old rack).jobs[name].needs }
  claim same_saw_stock_and_yards(old rack, rack) and same_jobs_but(old rack, rack, name)

  rack.check_stage(name, :waiting)
  var cuttings = List<Cutting>()
  for material, batches in batches_by_material(rack.jobs[name].needs) {
    cuttings.append(planner.plan(supply(rack, material), batches))
  }

  if not cutting_list.is_exact(cuttings, rack.jobs[name].needs) {
    panic("the planner lost a piece, or made one up")
  }

  if not takes_free_offcuts(rack, cuttings) {
    panic("the planner chose an offcut that it wasn't offered")
  }

  rack.issue_list(name, cuttings)
  if not uses_offcuts_first(rack, cuttings) {
    panic("the planner passed over an offcut that had room")
  }
}

fn takes_free_offcuts(rack: Rack, cuttings: [Cutting]) -> Bool {
  claim result == rack.can_reserve(cuttings)

  var taken = Set<Label>()
  for at, cutting in cuttings {
    invariant rack.can_reserve(cuttings[..at])
    invariant every label: Label {
      taken.has(label) == any earlier in 0..at { cuttings[earlier].label == label }
    }

    label = cutting.label else continue
    offcut = rack.offcuts.get(label) else return false
    if taken.has(label)
        or offcut.reservation is not none
        or offcut.material != cutting.bar.material
        or offcut.length != cutting.bar.length {
      return false
    }

    taken.add(label)
  }

  true
}

// Whether every piece on a list's new bars is too long for the rack. It looks at the rack itself,
// and not at what the planner was offered.
fn uses_offcuts_first(rack: Rack, cuttings: [Cutting]) -> Bool {
  shortest = cutting_list.shortest_on_new_bars(cuttings)
  rack.offcuts.all((_, offcut) => {
    offcut.reservation is not none or is_too_short(shortest, offcut.material, offcut.length)
  })
    and cuttings.all(cutting => {
      cutting.is_new() or is_too_short(shortest, cutting.bar.material, cutting.bar.leftover)
    })
}

fn is_too_short(shortest: Map<Material, Length>, material: Material, room: Millimeters) -> Bool {
  piece = shortest.get(material) else return true
  room < piece
}

fn batches_by_material(needs: [Need]) -> Map<Material, List<Batch>> {
  var batches = Map<Material, List<Batch>>()
  for piece, count in job.uncut_pieces(needs) {
    batches.get_or_insert(piece.material, []).push(Batch { length: piece.length, count })
  }

  batches
}

// What the planner is offered.
fn supply(rack: Rack, material: Material) -> Supply {
  // Rules 2, 3 and 5: it's offered every free offcut of the material, and no other.
  claim if succeeds {
    every label, offcut in rack.offcuts {
      if offcut.material == material and offcut.reservation is none {
        result.offcuts.has(FreeOffcut { label, length: offcut.length })
      }
    }
  }

  claim if succeeds {
    every offered in result.offcuts {
      rack.offcuts.get(offered.label) is some(offcut)
        and offcut.material == material
        and offcut.length == offered.length
        and offcut.reservation is none
    }
  }

  // Rules 5 and 11: it's offered every yard bar that no list needs, and no other.
  claim if succeeds {
    every length: Length {
      bars_among(result.yard, length)
        == max(rack.in_yard(material, length) - on_lists(rack.jobs, material, length), 0)
    }
  }

  claim if rack.stock.get(material) is some(lengths) {
    succeeds
      and result.material == material
      and result.saw_width == rack.saw_width
      and result.stocked == lengths
  }

  var offcuts = List<FreeOffcut>()
  for label, offcut in rack.offcuts {
    if offcut.material == material and offcut.reservation is none {
      offcuts.push(FreeOffcut { label, length: offcut.length })
    }
  }

  in_yard = rack.yards.get(material).map(yard => allotment.free(rack.jobs, material, yard)) else []
  Supply {
    material,
    saw_width: rack.saw_width,
    offcuts,
    yard: in_yard,
    stocked: rack.stocked(material),
  }
}
