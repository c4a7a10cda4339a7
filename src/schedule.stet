// Decides which pieces are worth building. That affects what routes cost, but never their prices.
import ./pieces { Piece }
import ./prices { Version }
import ./routes { Leg }

// Merged sets span 8 published sets, then 64, then 512, and so on.
const merge_width = 8

// This bounds the number of recent pieces, and so the time that it takes to plan a route.
const max_sets_between_snapshots = 1_000

// Even an overlay with no lines takes about as much memory as this many bytes of lines do.
const overlay_bytes = 64

// Returns the runs of adjacent pieces that are ready to be merged. No two runs overlap.
pub fn due_merges(retained: [Piece], present: Version) -> List<List<Leg>> {
  var runs = List<List<Leg>>()
  chain = unmerged_chain(retained, present)
  for peers in chain.chunks_by(piece => piece.level) {
    for run in peers.chunks(merge_width) {
      if run.size == merge_width { runs.push(run.map(piece => piece.leg)) }
    }
  }

  runs
}

// Returns the pieces leading up to the present that no merged set covers yet, oldest first.
fn unmerged_chain(retained: [Piece], present: Version) -> List<Piece> {
  var longest_to = Map<Version, Piece>()
  for piece in retained {
    if piece.leg.is_snapshot() { continue }
    if longest_to.get(piece.leg.to) is some(other) and other.leg.from < piece.leg.from { continue }
    longest_to[piece.leg.to] = piece
  }

  var chain = List<Piece>(), at = present
  while longest_to.get(at) is some(piece) {
    chain.push(piece)
    at = piece.leg.from
  }

  chain.reversed()
}

// A snapshot is due once the sets since the last one take as many bytes as it does. So snapshots
// cost about as much to build and store as the sets themselves, whatever the price list's size.
pub fn is_snapshot_due(retained: [Piece], last: Version, present: Version) -> Bool {
  if present == last { return false }
  if present - last >= max_sets_between_snapshots { return true }

  snapshot =
    retained.first_where(piece => piece.leg.is_snapshot() and piece.leg.to == last) else return true
  sets = retained.filter(piece => piece.level == 0 and piece.leg.from >= last)
  sets.sum(piece => total_bytes(piece)) >= total_bytes(snapshot)
}

// The lines that stores share with the chain count once, as they're stored once.
fn total_bytes(piece: Piece) -> Int {
  piece.leg.bytes + piece.own_bytes + overlay_bytes * piece.overlays.size
}
