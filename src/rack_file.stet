// Keeps the rack in one JSON file, which is only ever replaced whole.
import io
import json
import ./rack { Rack, lists_are_exact }

pub type Problem = missing | exists | damaged(Text)

pub fn create(path: Path, rack: Rack) {
  proved require lists_are_exact(rack.jobs)

  io.update(path, saved => {
    if saved is not none { fail Problem.exists }
    encode(rack)
  })
}

pub fn load(path: Path) -> Rack {
  decode(io.read(path) catch io.Error { reason: :missing, .. } { fail Problem.missing })
}

// Applies a change and saves it, while other runs wait. If the change fails, nothing is saved.
// Returns what the change has to tell the user, which is only true once it has been saved.
pub fn change<E>(path: Path, apply: pure fn(edit Rack) -> Text fails E) -> Text {
  var output = ""
  io.update(path, saved => {
    var rack = decode(saved else fail Problem.missing)
    output = apply(edit rack)
    encode(rack)
  })

  output
}

fn decode(saved: [u8]) -> Rack {
  claim if succeeds { lists_are_exact(result.jobs) }

  rack = json.decode_saved<Rack>(saved) catch e { fail Problem.damaged("{e}") }
  if rack.mismatched_job() is some(name) {
    fail Problem.damaged("the cutting list for {name} isn't what that job lacks")
  }

  rack
}

fn encode(rack: Rack) -> List<u8> {
  // Rule 4 holds of every rack that's saved.
  proved require lists_are_exact(rack.jobs)

  concat([json.encode(rack), "\n"])
}
