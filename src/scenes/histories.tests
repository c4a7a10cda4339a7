// Runs random histories through the protocol, beside the model.
import random { Rng }
import server/scenarios { power_loss, start, wait }
import ../model { Append, Ledger, Line, Register, fewest_bytes, random_line, undo }
import ./helpers {
  Backup, Branch, call, leeds_token, listed_pieces, marketing_token, office, office_token,
  refusal_of, restore, stamp_in, take_backup, with_server, york_token,
}

with scenarios

// ## What both histories use

table Sender | token: Str {
  pricing    | office_token
  marketing  | marketing_token
}

fn choose_sender(edit rng: Rng) -> Sender { Sender.all[rng.below(Sender.all.size)] }

fn random_set(ledger: Ledger, edit rng: Rng, set_number: Int) -> Append {
  var changes = List.filled_by(rng.below(6), _ => random_line(edit rng))
  if changes.size > 0 and rng.below(20) == 0 { changes[rng.below(changes.size)].store = "leed" }

  is_open = ledger.present < ledger.accepted.size
  marks = ["", "", "LINKED", "LAST", if is_open { "LAST" } else { "" }]
  Append { number: set_number, changes, mark: marks[rng.below(marks.size)] }
}

// It's usually the next set or an undo, but may repeat one, nearly repeat one or be out of order.
fn choose_set(ledger: Ledger, edit rng: Rng) -> Append {
  latest = ledger.accepted[ledger.accepted.size - 1]
  other = random_set(ledger, edit rng, latest.number)
  match rng.below(24) {
    0 | 1 => latest
    2 => Append { ..latest, mark: other.mark }
    3 if latest.mark == "UNDO" => other
    3 => Append { ..latest, changes: other.changes }
    4 => Append { ..latest, changes: latest.changes.reversed() }
    5 => ledger.accepted[rng.below(ledger.accepted.size)]
    6 => Append { ..other, number: latest.number + 2 }
    7 => Append { ..latest, number: latest.number + 1 }
    8..=10 => undo(latest.number + 1)
    11 => undo(latest.number - 1 + rng.below(4))
    else => Append { ..other, number: latest.number + 1 }
  }
}

// The size of the list decides how often snapshots are taken, and when they're cheaper.
fn send_stock(edit ledger: Ledger, edit rng: Rng) {
  stock = Append {
    number: 1,
    changes: List.filled_by(rng.below(80), i => Line { item: "item-{i}", price: i }),
  }

  expect office(stock.request()) == ledger.answer(stock, "pricing")
}

fn send_sets(edit ledger: Ledger, edit rng: Rng) {
  var requests = "", replies = "", sender = choose_sender(edit rng)
  for _ in 0..=rng.below(16) {
    set = choose_set(ledger, edit rng)
    requests += set.request()
    reply = ledger.answer(set, sender.name)
    replies += reply
    if reply == "OK\n" { continue }

    // More sets are on their way before head office hears of the refusal. It then calls again.
    for _ in 0..rng.below(3) { requests += choose_set(ledger, edit rng).request() }

    expect refusal_of(requests, sender.token) == replies
    requests.clear()
    replies.clear()
    sender = choose_sender(edit rng)
  }

  // Head office then hangs up, at any point before the end of one more.
  unfinished = random_set(ledger, edit rng, ledger.accepted.size + 1).request()
  expect call(sender.token, requests + unfinished.first_bytes(rng.below(unfinished.size)))
    == replies
}

// Returns the reply, along with what `observe` saw of the same state. It asks again if a chore came
// between.
fn reply_beside<T: Equal + Owned>(token: Str, request: Str, observe: fn() -> T) -> (Text, T) {
  loop {
    seen = observe()
    reply = call(token, request)
    if observe() == seen { return (reply, seen) }
  }
}

// ## With restarts

data Lane {
  store: Text,
  token: Text,
  name: Text,
  register: Register = Register {},
  acknowledged: Int? = none,
}

// The register may lose its connection partway, and commit just `max_steps` of its route.
fn Lane.sync(edit self, ledger: Ledger, max_steps: Int = Int.max_value()) {
  from = @register.version
  (reply, legs) = reply_beside(@token, "SYNC {from}\n", () => listed_pieces(@store))
  (heading, some(steps)) = reply.cut('\n') else panic("no reply")
  expect heading == "ROUTE {ledger.present} {steps.size}"
  expect fewest_bytes(legs, from, ledger.present) == steps.size
  @register.commit(steps, ledger.published[@store], max_steps)
}

fn Lane.act(edit self, ledger: Ledger, edit rng: Rng) {
  match rng.below(12) {
    0..=7 => {
      @sync(ledger, max_steps: rng.below(12))
      if rng.below(4) == 0 { return }
      expect call(@token, "ACK {@name} {@register.version}\n") == "OK\n"
      @acknowledged = @register.version
    }
    8 => @register = Register {}
    9 => {
      expected = if @acknowledged.take() is none { "ERR missing\n" } else { "OK\n" }
      expect office("FORGET {@store} {@name}\n") == expected
    }
    else => {
      future = ledger.present + 1
      expect call(@token, "SYNC {future}\nACK {@name} {future}\n") == "ERR ahead\nERR ahead\n"
    }
  }
}

// Head office then sends its latest set again, as it would if the reply had been lost. Any of its
// systems may.
fn restart(ledger: Ledger, lanes: [Lane], edit rng: Rng) {
  match rng.below(3) {
    0 => scenarios.kill()
    1 => power_loss()
    else => scenarios.send_sigterm()
  }

  start([])
  expect_saved(ledger, lanes)
  latest = ledger.accepted[ledger.accepted.size - 1]
  expect call(choose_sender(edit rng).token, latest.request()) == "OK\n"
}

// They mustn't make the route from an acknowledged position cost more.
fn wait_for_chores(ledger: Ledger, lanes: [Lane]) {
  before = lanes.map(lane => lane.acknowledged_cost(ledger))
  wait(1s)
  for i, lane in lanes { expect lane.acknowledged_cost(ledger) <= before[i] }
}

fn Lane.acknowledged_cost(self, ledger: Ledger) -> Int {
  fewest_bytes(listed_pieces(@store), @acknowledged else 0, ledger.present) else panic("no route")
}

fn expect_saved(ledger: Ledger, lanes: [Lane]) {
  var requests = "STATUS\n", replies = "OK {ledger.accepted.size} {ledger.present}\n"
  for peers in lanes.chunks_by(lane => lane.store) {
    rows = peers.filter_map(lane => lane.acknowledged.map(version => "{lane.name} {version}\n"))
    requests += "REGISTERS {peers[0].store}\nPRICES {peers[0].store}\n"
    replies += "OK {rows.size}\n{rows.join("")}{ledger.own_prices(peers[0].store)}"
  }

  expect office(requests) == replies
}

test "the server agrees with a model through repeats, refusals and restarts" (seed: u32) {
  set_time_limit(120s)
  with_server(() => {
    var rng = random.new(seed), ledger = Ledger {}
    var lanes = [
      Lane { store: "leeds", token: leeds_token, name: "lane-1" },
      Lane { store: "leeds", token: leeds_token, name: "lane-2" },
      Lane { store: "york", token: york_token, name: "lane-1" },
      Lane { store: "york", token: york_token, name: "lane-2" },
    ]

    send_stock(edit ledger, edit rng)
    for _ in 0..50 {
      match rng.below(10) {
        0..=4 => {
          send_sets(edit ledger, edit rng)
          if rng.below(3) > 0 { wait_for_chores(ledger, lanes) }
        }
        5..=8 => lanes[rng.below(lanes.size)].act(ledger, edit rng)
        else => restart(ledger, lanes, edit rng)
      }

      expect_saved(ledger, lanes)
    }

    for edit lane in lanes {
      lane.sync(ledger)
      expect lane.register.version == ledger.present
    }
  })
}

// ## With stamps and restores

data StampedLane {
  name: Text,
  register: Register = Register {},
  stamp: Text = "-",
  branch: Branch = :leeds,
}

// Every list that a register has committed, with its stamp.
type Stamps = List<(Register, Text)>

fn StampedLane.sync(edit self, ledger: Ledger, edit given: Stamps) {
  from = @register.version
  request = "SYNC {from} {@stamp}\n"
  if from > ledger.present {
    expect call(@branch.token, request) == "ERR ahead\n"
    return
  }

  published = ledger.published[@branch.name]
  is_right = @stamp != "-" and published.get(from) == @register.prices
  unstamped = "SYNC {if is_right { from } else { 0 }}\n"
  (reply, plain) = reply_beside(@branch.token, request, () => call(@branch.token, unstamped))
  (_, some(steps)) = plain.cut('\n') else panic("no reply")
  @stamp = stamp_in(reply)
  expect reply == "ROUTE {ledger.present} {steps.size} {@stamp}\n{steps}"

  @register.commit(steps, published)
  expect @register == Register { version: ledger.present, prices: published[ledger.present] }
  for (other, stamp) in given { expect (stamp == @stamp) == (other == @register) }

  given.push((@register, @stamp))
  expect call(@branch.token, "ACK {@name} {ledger.present}\n") == "OK\n"
}

// Head office resends any number of the lost sets. The rest of their numbers get used again.
fn resend_some(edit ledger: Ledger, lost: Ledger, edit rng: Rng) {
  while lost.accepted.get(ledger.accepted.size) is some(set) and rng.below(10) > 0 {
    sender = Sender.from_name(lost.senders[ledger.accepted.size]) else panic("not a sender")
    expect call(sender.token, set.request()) == ledger.answer(set, sender.name)
  }
}

test "a register with a stamp ends every route with the server's prices" (seed: u32) {
  set_time_limit(120s)
  with_server(() => {
    var rng = random.new(seed), ledger = Ledger {}, given = Stamps()
    var lanes = List.filled_by(4, i => StampedLane { name: "lane-{i}" })
    var backups: List<(Backup, Ledger)> = [(take_backup(), ledger)]
    send_stock(edit ledger, edit rng)
    for _ in 0..60 {
      match rng.below(20) {
        0..=6 => send_sets(edit ledger, edit rng)
        7..=14 => {
          // It may have been carried to another store.
          edit lane = lanes[rng.below(lanes.size)]
          if rng.below(4) == 0 { lane.branch = Branch.all[rng.below(Branch.all.size)] }
          lane.sync(ledger, edit given)
        }
        15 => wait(1s)
        16 | 17 => backups.push((take_backup(), ledger))
        else => {
          // It's usually the latest backup, but may be one of a history that was given up.
          (backup, saved) = backups[backups.size - 1 - rng.below(1 + rng.below(backups.size))]
          restore(backup)
          lost = replace(edit ledger, saved)
          resend_some(edit ledger, lost, edit rng)
          if ledger.accepted.is_empty() { send_stock(edit ledger, edit rng) }
        }
      }
    }

    for edit lane in lanes { lane.sync(ledger, edit given) }
  })
}
