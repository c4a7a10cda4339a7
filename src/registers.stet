// The version that each register last acknowledged.
import server/store
import ./prices { Store, Version }
import ./refusal { Refusal }

const max_registers_per_store = 1_000

pub type Name = Text where 1 <= it.size <= 64 and it.bytes.all(c => c is '!'..='~')

// A store's name, and then that of one of its registers.
pub type RegisterId = (Text, Name)

pub type Registers { pub readonly acknowledged: store.Table<RegisterId, Version> = store.Table() }

pub Registers is store.Tables

pub fn Registers.new() -> Registers { Registers {} }

// A position may move backward, since a register can be wiped or restored.
pub fn Registers.acknowledge(edit self, id: RegisterId, version: Version, present: Version) {
  spec has_room = (old @acknowledged).has(id) or (old @acknowledged).count_under(id.0) < 1_000
  claim succeeds == (version <= present and has_room)
  claim if succeeds { @acknowledged.row(id) == version }
  claim @acknowledged.differs_only_at(old @acknowledged, id)

  if version > present { fail Refusal.ahead }
  if not @acknowledged.has(id) and @acknowledged.count_under(id.0) >= max_registers_per_store {
    fail Refusal.full
  }

  if @acknowledged.get(id) != version { @acknowledged.put(id, version) }
}

pub fn Registers.forget(edit self, id: RegisterId) {
  claim succeeds == (old @acknowledged).has(id) and @acknowledged.row(id) is none
  claim @acknowledged.differs_only_at(old @acknowledged, id)

  if not @acknowledged.has(id) { fail Refusal.missing }
  @acknowledged.remove(id)
}

// Each version that some register is at, by store.
pub type Positions = Map<Store, Set<Version>>

pub fn Registers.positions(self) -> Positions {
  claim every id: RegisterId {
    if @acknowledged.row(id) is some(version) {
      result.get(id.0) is some(versions) and versions.has(version)
    }
  }

  var positions = Positions()
  for (id, version) in @acknowledged.all().to_list() {
    positions.get_or_insert(id.0, Set()).add(version)
  }

  positions
}
