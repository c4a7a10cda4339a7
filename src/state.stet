// All that the server saves, and the rules that are checked before each save.
import server/saved_state
import server/store
import ./feed { Feed }
import ./registers { RegisterId, Registers }

pub data State { feed: Feed = Feed(), registers: Registers = Registers() }

pub State is store.Tables

pub const database = saved_state.Database<State>.new()

pub State is saved_state.Stored {
  fn rules(before: State, after: State, edit tx: saved_state.Tx) {
    tx.guard_rule("a set's number is never used again", after.feed.latest >= before.feed.latest)

    // No request or chore, including any that's added later, can leave a register without a route.
    proved require if before.feed.is_connected() { after.feed.is_connected() }

    // Nor can it make the route cost more for a blank register, or from an acknowledged position.
    proved require if before.feed.is_well_formed() {
      after.feed.costs_no_more_than(before.feed, 0) and every id: RegisterId {
        if after.registers.acknowledged.row(id) is some(position) {
          after.feed.costs_no_more_than(before.feed, position)
        }
      }
    }
  }
}
