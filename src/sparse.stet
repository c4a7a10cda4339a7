// A set of positions in a long list. Unlike a BitSet, it takes no room for the stretches in which
// it has none, and unlike a Set, it takes about a bit for each where it has many.
import bytes { Bytes }

const block_size = 64

// Bit n stands for position `block_size * index + n`.
data Block { index: Size, bits: u64 }

fn Block.has(self, at: Size) -> Bool {
  at / block_size == @index and (@bits >> (at % block_size)) & 1 == 1
}

fn Block.add(edit self, at: Size) {
  proved require at / block_size == @index
  claim @index == old @index
  claim every other: Size { @has(other) == (other == at or (old self).has(other)) }

  @bits |= u64(1) << (at % block_size)
}

pub type SparseSet { blocks: List<Block> = [] }
  claim every i in 1..@blocks.size { @blocks[i - 1].index < @blocks[i].index }

pub SparseSet is Bytes

pub fn SparseSet.new() -> SparseSet {
  claim every at: Int { not result.has(at) }

  SparseSet {}
}

pub fn SparseSet.is_empty(self) -> Bool {
  claim if result {
    every at: Int { not @has(at) }
  }

  @blocks.is_empty()
}

// Where the block for this position is, or would go.
fn SparseSet.place_of(self, at: Size) -> Size {
  @blocks.partition_point(block => block.index < at / block_size)
}

pub fn SparseSet.has(self, at: Int) -> Bool {
  claim result == (Size.of(at) is some(position) and any block in @blocks { block.has(position) })

  position = Size.of(at) else return false
  @blocks.get(@place_of(position)) is some(block) and block.has(position)
}

pub fn SparseSet.add(edit self, at: Size) {
  claim every other: Int { @has(other) == (other == at or (old self).has(other)) }

  place = @place_of(at)
  if @blocks.get(place)?.index != at / block_size {
    @blocks.insert(place, Block { index: at / block_size, bits: 0 })
  }

  @blocks[place].add(at)
}

pub fn SparseSet.list(self) -> List<Size> {
  claim every at: Size { result.has(at) == @has(at) }
  claim every i in 1..result.size { result[i - 1] < result[i] }

  var positions = List<Size>()
  for block in @blocks {
    start = block_size * block.index
    for at in start..start + block_size {
      if block.has(at) { positions.push(at) }
    }
  }

  positions
}
