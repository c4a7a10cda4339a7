// All that one published set or promotion changed. Its piece isn't enough to undo it, since that
// doesn't say which of a store's prices were its own.
import bytes { Bytes }
import ./diffs { Diff, OwnDiff, own_move, records, reverse_moves, reversed }
import ./history { chain_price_at, own_price_at }
import ./prices { ChangeSet, Item, OwnKey }

pub data Publication { chain: Diff, own: OwnDiff }

pub Publication is Bytes

pub spec fn Publication.follows(self, history: [ChangeSet], from: Int, to: Int) -> Bool {
  (every item: Item {
    records(
      @chain.get(item),
      chain_price_at(history, from, item),
      chain_price_at(history, to, item),
    )
  })
    and every key: OwnKey {
      records(own_move(@own, key), own_price_at(history, from, key), own_price_at(history, to, key))
    }
}

// Turns it into its own undo.
pub fn Publication.reverse(edit self) {
  claim every history: List<ChangeSet>, from: Int, to: Int {
    if (old self).follows(history, from, to) { @follows(history, to, from) }
  }

  reverse_moves(edit @chain)
  reverse_own_moves(edit @own)
}

fn reverse_own_moves(edit diff: OwnDiff) {
  claim every key: OwnKey { own_move(diff, key) == reversed(own_move(old diff, key)) }

  for _, edit moves in diff { reverse_moves(edit moves) }
}

// A publication as it's kept for an undo, in about a fifth of the memory.
pub type Packed { bytes: List<u8> }

pub Packed is Bytes {
  version = 2

  // The releases before sparse overlays saved it unpacked, as in test/before-sparse.
  fn upgrade(take old: Publication) -> Packed { Packed(old) }
}

pub spec fn Packed.follows(self, history: [ChangeSet], from: Int, to: Int) -> Bool {
  any publication: Publication {
    bytes.spells(@bytes, publication) and publication.follows(history, from, to)
  }
}

pub fn Packed.new(publication: Publication) -> Packed {
  claim every history: List<ChangeSet>, from: Int, to: Int {
    if publication.follows(history, from, to) { result.follows(history, from, to) }
  }

  Packed { bytes: bytes.encode(publication) }
}

pub fn Packed.unpack(self) -> Publication {
  claim every history: List<ChangeSet>, from: Int, to: Int {
    if @follows(history, from, to) { result.follows(history, from, to) }
  }

  bytes.try_decode<Publication>(@bytes) else panic("these bytes are a publication's")
}
