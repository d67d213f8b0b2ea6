import ./protocol
import ./reports
import ./samples { coin_setup, reading }
import ./units { Current }

type Which = a | b
type Channel = ch1 | ch2
type Tick = Int where 0 <= it <= 6
type Action = mount(Which, Channel, Tick) | unmount(Which, Tick) | read(Channel, Tick)

data Move { cell: Which, to: Channel?, at: Tick }
data Counted { cell: Which, channel: Channel, at: Tick, stay: Int }

const now = Moment.from_seconds(1_000_000_000)

// The model: a cell is wherever its latest move up to that time put it.
fn cells_on(moves: [Move], channel: Channel, at: Tick) -> List<Which> {
  Which.all.filter(
    cell => moves.last_where(move => move.cell == cell and move.at <= at)?.to == channel
  )
}

// A move mustn't rewrite its cell's past or its channel's, which has to be empty from then on.
fn is_allowed(moves: [Move], counted: [Counted], move: Move) -> Bool {
  if counted.any(one => one.cell == move.cell and one.at >= move.at) { return false }
  if moves.any(other => other.cell == move.cell and other.at > move.at) { return false }
  channel = move.to else return Channel.all.any(from => cells_on(moves, from, 6).has(move.cell))
  if moves.any(other => other.to == channel and other.at > move.at) { return false }
  every at in move.at..=6 { cells_on(moves, channel, at).is_empty() }
}

fn try_move(edit state: State, edit moves: List<Move>, counted: [Counted], move: Move) {
  at = Moment.from_seconds(move.at)
  moved_at = {
    if move.to is some(channel) {
      state.mount(move.cell.name, channel.name, at, now)
    } else {
      state.unmount(move.cell.name, at, now)
    }
  } catch _ {
    expect not is_allowed(moves, counted, move)
    return
  }

  expect moved_at == at and is_allowed(moves, counted, move)
  moves.push(move)
}

fn try_read(
  edit state: State,
  moves: [Move],
  edit counted: List<Counted>,
  channel: Channel,
  at: Tick,
) {
  cell = cells_on(moves, channel, at).first() else {
    expect state.record(channel.name, reading(at, 2), now) fails :vacant
    return
  }

  // A stay is known by the position of the move that began it.
  stay =
    moves.find_last_where(move => move.cell == cell and move.at <= at) else panic("it's mounted")
  own = counted.filter(one => one.cell == cell)
  if own.any(one => one.stay > stay) and not own.any(one => one.stay == stay and one.at >= at) {
    expect state.record(channel.name, reading(at, 2), now) fails :late
  } else if own.any(one => one.at >= at) {
    expect state.record(channel.name, reading(at, 2), now) fails :old
  } else {
    state.record(channel.name, reading(at, 2), now)
    expect state.cell(cell.name).last_read_at() == Moment.from_seconds(at)
    counted.push(Counted { cell, channel, at, stay })
  }
}

test "whatever the order of moves and readings, each reading is the right cell's" (
  actions: List<Action>,
) {
  var state = State {}, moves = List<Move>(), counted = List<Counted>()
  for cell in Which.all { state.add_cell(cell.name, coin_setup()) }

  for action in actions {
    match action {
      :mount(cell, channel, at) =>
        try_move(edit state, edit moves, counted, Move { cell, to: channel, at })
      :unmount(cell, at) => try_move(edit state, edit moves, counted, Move { cell, to: none, at })
      :read(channel, at) => try_read(edit state, moves, edit counted, channel, at)
    }
  }

  // Sending every reading, from the latest back, leaves each earlier stay with a backlog.
  for at in reverse 0..7 {
    for channel in Channel.all { try_read(edit state, moves, edit counted, channel, at) }
  }

  for one in counted {
    expect state.record(one.channel.name, reading(one.at, 2), now) fails :old
  }

  // No later move has taken a reading from its cell, or put two cells on one channel.
  for one in counted { expect cells_on(moves, one.channel, one.at) == [one.cell] }
  for channel in Channel.all {
    for at in 0..=6 { expect cells_on(moves, channel, at).size <= 1 }
  }
}

fn with_mounted_cell(setup: Setup) -> State {
  var state = State {}
  state.add_cell("a", setup)
  _ = state.mount("a", "ch1", Moment.epoch(), now)
  state
}

// Returns the rule that an edit breaks, if it's made to a cell that's in its first charge.
fn rule_broken_by(make_edit: fn(edit State)) -> Text? {
  var before = with_mounted_cell(coin_setup())
  for (at, current) in [(0, 2), (100, 2), (101, 0)] {
    before.record("ch1", reading(at, Current(current)), now)
  }

  var after = copy before, tx = saved_state.fake_tx("", now)
  make_edit(edit after)
  saved_state.run_rules(before, after, edit tx)
  tx.broken_rule.map(rule => "{rule.text()}")
}

test "the store refuses a change that rewrites a cell's past" {
  expect rule_broken_by(_ => {}) is none

  fixed = "a past cycle is never changed or removed"
  expect rule_broken_by(state => state.past_cycles.remove(("a", 0))) == fixed
  expect rule_broken_by(state => state.past_cycles.put(("a", 0), Cycle { pulses: 1 })) == fixed

  kept = "a cell's cycle number never goes back"
  expect rule_broken_by(state => state.cells.remove("a")) == kept
  expect rule_broken_by(state => state.cells.put("a", Cell { setup: coin_setup() })) == kept
}

test "a clock may be five minutes ahead, and a move without a time then comes after its reading" {
  var state = with_mounted_cell(coin_setup())
  expect state.record("ch1", reading(now.seconds() + 301, 2), now) fails :future
  expect state.mount("a", "ch2", now + 301s, now) fails :future
  state.record("ch1", reading(now.seconds() + 300, 2), now)
  expect state.mount("a", "ch2", none, now) == now + 300s + 1ms
}

test "there's room for 10,000 cells" {
  var state = State {}
  setup = coin_setup()
  for index in 0..10_000 { state.add_cell("c{index}", setup) }
  expect state.add_cell("extra", setup) fails :too_many_cells
}

test "only a cell's latest steps are kept" {
  var state = with_mounted_cell(coin_setup())
  for at in 0..1_000 {
    state.record("ch1", reading(at, if at % 2 == 0 { 1 } else { -1 }), now)
  }

  expect state.steps.size() == steps_kept
  expect state.steps.all().values().last()?.start == Moment.from_seconds(998)
}

test "CYCLES gives 10,000 cycles at a time" {
  var state = with_mounted_cell(coin_setup())
  for index in 0..4 * 10_001 {
    state.record("ch1", reading(100 * index, if index % 4 < 2 { 2 } else { -2 }), now)
  }

  expect reports.rows(state, :cycles("a", 0)).size == 10_000
  expect reports.rows(state, :cycles("a", 10_001)).map(row => Text(row.cut(' ').0))
    == ["cycle=10001"]
}

test "every report is made of real numbers, whatever the setup and the readings" (
  setup: Setup,
  points: List<(u8, Reading)>,
) {
  var state = with_mounted_cell(setup), at = 0
  for (seconds, point) in points {
    at += Int(seconds) + 1
    state.record("ch1", reading(at, point.current, point.voltage), now)
  }

  query: protocol.Query =
    each(:steps("a"), :cycles("a", 0), :fade("a"), :cells(none), :sisters(setup.group, none))
  for row in reports.rows(state, query) {
    values = row.words().filter(word => not word.starts_with("group=")).join(" ").lower_ascii()
    expect not values.contains("nan") and not values.contains("inf")
  }
}
