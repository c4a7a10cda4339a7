// The server's background work. What's due is worked out from the saved state, and each chore is
// one change, so a chore that's lost to a crash or a full disk is just done in a later round.
import tasks
import server/rules
import ./schedule
import ./state { database }

const round_interval = 1s

pub fn run_forever() {
  while tasks.sleep(round_interval) is :woke {
    tasks.isolated(() => build_merges()) catch e { Log.line("can't merge change sets: {e}") }
  }
}

fn build_merges() {
  seen = database.state()
  for run in schedule.due_merges(seen.feed.retained(), seen.feed.present) {
    database.change(rules.no_caller(), (state, _) => state.feed.merge(run))
  }
}
