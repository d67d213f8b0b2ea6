import ./protocol
import ./reports
import ./samples { coin_setup, reading }

type Which = a | b
type Channel = ch1 | ch2
type Tick = Int where 0 <= it <= 6
type Action = mount(Which, Channel, Tick) | unmount(Which, Tick) | read(Channel, Tick)

data Move { cell: Which, to: Channel?, at: Tick }
data Counted { cell: Which, channel: Channel, at: Tick }

const now = Moment.from_seconds(1_000_000_000)

// The model: a cell is wherever its latest move up to that time put it.
fn cells_on(moves: [Move], channel: Channel, at: Tick) -> List<Which> {
  Which.all.filter(
    cell => moves.last_where(move => move.cell == cell and move.at <= at)?.to == channel
  )
}

test "whatever the order of moves and readings, each reading is the right cell's" (
  actions: List<Action>,
) {
  var state = State {}, moves = List<Move>(), counted = List<Counted>()
  for cell in Which.all { state.add_cell(cell.name, coin_setup()) }

  for action in actions {
    match action {
      :mount(cell, channel, at) => {
        _ = state.mount(cell.name, channel.name, Moment.from_seconds(at), now) catch _ { continue }
        moves.push(Move { cell, to: channel, at })
      }
      :unmount(cell, at) => {
        _ = state.unmount(cell.name, Moment.from_seconds(at), now) catch _ { continue }
        moves.push(Move { cell, to: none, at })
      }
      :read(channel, at) => if cells_on(moves, channel, at).first() is some(cell) {
        if counted.any(earlier => earlier.cell == cell and earlier.at >= at) {
          expect state.record(channel.name, reading(at, 2), now) fails :old
        } else {
          state.record(channel.name, reading(at, 2), now)
          expect state.cell(cell.name).last_read_at() == Moment.from_seconds(at)
          counted.push(Counted { cell, channel, at })
        }
      } else {
        expect state.record(channel.name, reading(at, 2), now) fails :vacant
      }
    }
  }

  // No later move has taken a reading from its cell, or put two cells on one channel.
  for one in counted { expect cells_on(moves, one.channel, one.at) == [one.cell] }
  for channel in Channel.all {
    for at in 0..=6 { expect cells_on(moves, channel, at).size <= 1 }
  }
}

fn with_mounted_cell(setup: Setup) -> State {
  var state = State {}
  state.add_cell("a", setup)
  _ = state.mount("a", "ch1", Moment.epoch(), now)
  state
}

test "only a cell's latest steps are kept" {
  var state = with_mounted_cell(coin_setup())
  for at in 0..1_000 {
    state.record("ch1", reading(at, if at % 2 == 0 { 1 } else { -1 }), now)
  }

  expect state.steps.size() == steps_kept
  expect state.steps.all().values().last()?.start == Moment.from_seconds(998)
}

test "every report is made of real numbers, whatever the setup and the readings" (
  setup: Setup,
  points: List<(u8, Reading)>,
) {
  var state = with_mounted_cell(setup), at = 0
  for (seconds, point) in points {
    at += Int(seconds) + 1
    state.record("ch1", reading(at, point.current, point.voltage), now)
  }

  query: protocol.Query =
    each(:steps("a"), :cycles("a", 0), :fade("a"), :cells(none), :sisters(setup.group, none))
  for row in reports.rows(state, query) {
    values = row.words().filter(word => not word.starts_with("group=")).join(" ").lower_ascii()
    expect not values.contains("nan") and not values.contains("inf")
  }
}
