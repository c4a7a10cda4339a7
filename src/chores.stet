// The server's background work. What's due is worked out from the saved state, and each chore is
// one change, so a chore that's lost to a crash or a full disk is just done in a later round.
import cores
import error
import tasks
import server/rules
import ./schedule
import ./state { database }

const round_interval = 1s

// Data from before stamps has no checksum, which each request would otherwise have to work out.
pub fn prepare() {
  attempt("save the present's checksum", () => {
    database.change(rules.no_caller(), (state, tx) => {
      tx.allow_when_full()
      state.feed.save_checksum()
    })
  })
}

pub fn run_forever() {
  while tasks.sleep(round_interval) is :woke {
    attempt("merge change sets", build_merges)
    attempt("take a snapshot", build_snapshot)
    attempt("clean up", clean_up)
  }
}

fn attempt(name: Literal, chore: concurrent fn() fails error.Error) {
  tasks.isolated(() => chore()) catch e {
    if not tasks.is_canceled() { Log.line("can't {name}: {e}") }
  }
}

fn build_merges() {
  seen = database.state()
  for run in schedule.due_merges(seen.feed.retained(), seen.feed.present) {
    database.change(rules.no_caller(), (state, _) => state.feed.merge(run))
  }
}

fn build_snapshot() {
  seen = database.state()
  if schedule.is_snapshot_due(seen.feed.retained(), seen.feed.last_snapshot, seen.feed.present) {
    database.change(rules.no_caller(), (state, _) => state.feed.take_snapshot())
  }
}

fn clean_up() {
  seen = database.state()

  // This may plan the routes of hundreds of stores, so requests are answered meanwhile.
  if cores.compute(() => seen.feed.is_cleanup_due(seen.registers.positions())) != true { return }

  // The change decides afresh, since a register may have acknowledged an old version meanwhile.
  database.change(rules.no_caller(), (state, tx) => {
    tx.allow_when_full()
    state.feed.clean_up(state.registers.positions())
  })
}
