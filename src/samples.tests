// Values that the tests of several modules start from.
import ./batch { Batch }
import ./job { Need, Piece, Quantity }
import ./rack { Rack }
import ./steel { Length, Material }
import ./work { Finding }

pub fn flat() -> Material { Material { grade: "E250", section: "flat 50x10" } }

// The same section in another grade.
pub fn hard() -> Material { Material { ..flat(), grade: "EN8" } }

// An empty rack, with a 3 mm saw and 6 m bars of flat.
pub fn stocked_rack() -> Rack {
  var rack = Rack.new(3)
  rack.set_stock(flat(), [6000])
  rack
}

// A job's row, of which nothing has been cut.
pub fn need_of(material: Material, length: Length, quantity: Quantity) -> Need {
  Need { part: "", piece: Piece { material, length }, quantity, cut: 0 }
}

// A --cut that gives these pieces one by one.
pub fn cut(lengths: [Length]) -> Finding { :cut(lengths.map(length => Batch { count: 1, length })) }
