// Checks what counts toward an end of life against a slow, plain model.
import ./exclusions { Reason }
import ./incident { Incident }
import ./samples { coin_setup, reading }
import ./units { Current, Voltage }

type Speed = Int where 1 <= it <= 2
type Repeats = Int where 1 <= it <= 3
type Length = Int where 1 <= it <= 3
type EolRun = Int where 1 <= it <= 3
type Named = Int where 1 <= it <= 12

// Each is exactly 80% of the one before, so a cycle is only low if it's two below its baseline.
table Capacity | seconds: Int {
  large        | 1_250
  medium       | 1_000
  small        | 800
  tiny         | 640
}

type Action =
  | cycle(Capacity, Speed, times: Repeats)
  | cut_short(Speed)
  | exclude(u8, length: Length)
  | include(u8, length: Length)
  | incident(u8, length: Length)
  | set(eol_run: EolRun, eol_c: Speed?)
  | name(Named?)
  | move

data Ran {
  number: Int,
  capacity: Capacity,
  speed: Speed,
  is_sound: Bool,
  from: Int,
  to: Int,
  is_excluded: Bool = false,
}

const far_ahead = Moment.from_seconds(1_000_000_000)

type Lab {
  state: State,
  untouched: State,  // It gets all of the same requests, apart from exclusions.
  unnamed: State,    // It gets them all, apart from baseline_cycle.
  cycles: List<Ran> = [],
  eol_run: EolRun = 1,
  eol_c: Speed? = none,
  named: Named? = none,
  channel: Name = "ch",
  now: Int = 0,
}

fn Lab.new() -> Lab {
  var state = State()
  state.add_cell("a", coin_setup("gap_s=2000"))
  _ = state.mount("a", "ch", Moment.epoch(), far_ahead)
  Lab { state: copy state, untouched: copy state, unnamed: copy state }
}

// What a request is about, which decides the states that get it.
type Subject = exclusions | baseline_cycle | other

fn Lab.request(edit self, subject: Subject, change: fn(edit State) fails Rejection) {
  change(edit @state)
  if subject is not :exclusions { change(edit @untouched) }
  if subject is not :baseline_cycle { change(edit @unnamed) }
}

fn Lab.hold(edit self, milliamps: Int, seconds: Int, to: Voltage) {
  channel = @channel
  for at in [@now, @now + seconds] {
    point = reading(at, Current(milliamps), if at == @now { 3.7 } else { to })
    @request(:other, state => state.record(channel, point, far_ahead))
  }

  @now += seconds + 1
}

fn Lab.run_cycle(edit self, capacity: Capacity, speed: Speed, is_sound: Bool) {
  // A step also gets half of the second on each side of it.
  (from, seconds) = (@now, capacity.seconds / speed - 1)
  @hold(2 * speed, seconds, to: 4.3)
  @hold(-2 * speed, seconds, to: if is_sound { 3 } else { 3.7 })
  @cycles.push(Ran { number: @cycles.size + 1, capacity, speed, is_sound, from, to: @now - 1 })
  @hold(0, seconds: 300, to: 3.7)
}

fn Lab.perform(edit self, action: Action) {
  match action {
    :cycle(capacity, speed, times) => for _ in 0..times { @run_cycle(capacity, speed, true) }
    :cut_short(speed) => @run_cycle(:tiny, speed, is_sound: false)
    :exclude(place, length) | :include(place, length) => {
      first = 1 + Int(place) % @cycles.size
      span = Span { first, last: min(first + length - 1, @cycles.size) }
      reason: Reason? = if action is :exclude(_, _) { "cold" } else { none }
      @request(:exclusions, state => state.set_exclusion("a", span, reason))
      for edit cycle in @cycles[first - 1..span.last] {
        cycle.is_excluded = action is :exclude(_, _)
      }
    }
    :incident(place, length) => {
      from = 250 * Int(place) % @now
      to = from + 1_000 * (length - 1)
      door = Incident {
        from: Moment.from_seconds(from),
        to: Moment.from_seconds(to),
        reason: "door",
      }

      @request(:exclusions, state => { _ = state.record_incident("a", door) })
      for edit cycle in @cycles {
        if max(from, cycle.from) <= min(to, cycle.to) { cycle.is_excluded = true }
      }
    }
    :set(eol_run, eol_c) => {
      @eol_run = eol_run
      @eol_c = eol_c
      words: List<Text> = ["eol_run={eol_run}", "eol_c={shown(eol_c)}"]
      @request(:other, state => state.change_setup("a", words))
    }
    :name(number) => {
      @named = number
      words: List<Text> = ["baseline_cycle={shown(number)}"]
      @request(:baseline_cycle, state => state.change_setup("a", words))
    }
    :move => {
      @now += 1
      @channel = "ch{@now}"
      (channel, at) = (@channel, Moment.from_seconds(@now))
      @request(:other, state => { _ = state.mount("a", channel, at, far_ahead) })
    }
  }
}

// `marks` has an L for each low cycle, and a dot for each other.
data Series { baseline: Int, cycles: List<Ran>, marks: Text }

fn Lab.series(self) -> List<Series> {
  compared = @cycles.filter(cycle => cycle.is_sound and not cycle.is_excluded)
  all = compared.group_by(cycle => cycle.speed).map((_, cycles) => {
    gaining = cycles.find_where(cycle => cycle.number == @named) else 0
    baseline = cycles[gaining]
    marks = cycles[gaining..].map(cycle => {
      if Int(cycle.capacity) >= Int(baseline.capacity) + 2 { "L" } else { "." }
    })

    Series { baseline: baseline.number, cycles, marks: ".".repeat(gaining) + marks.join("") }
  })

  all.sorted_by(one => one.baseline)
}

fn Series.end_of_life(self, run: EolRun) -> Int? {
  @cycles[try @marks.find_bytes("L".repeat(run))].number
}

fn Series.latest(self) -> Int { @cycles[@cycles.size - 1].number }

fn Lab.column(self, query: Query, key: Str) -> List<Int?> {
  rows(@state, query).map(row => " {row}".cut_text(" {key}=").1?.cut(' ').0.to_int())
}

fn Lab.check_reports(self) {
  all = @series()
  expect @column(:fade("a"), "baseline") == all.map(one => some(one.baseline))
  expect @column(:fade("a"), "cycles") == all.map(one => some(one.cycles.size))
  expect @column(:cycles("a", 0), "baseline")
    == @cycles.map(cycle => all.first_where(one => one.cycles.has(cycle))?.baseline)
  expect @column(:fade("a"), "eol_cycle") == all.map(one => one.end_of_life(@eol_run))
  expect @column(:fade("a"), "low_run") == all.map(one => one.marks.cut_last('.').1?.size)

  chosen = all.filter(one => @eol_c is none or @eol_c == one.cycles[0].speed)
  expect @column(:cells(none), "eol_cycle")
    == [chosen.filter_map(one => one.end_of_life(@eol_run)).min()]
  expect @column(:cells(none), "baseline") == [chosen.max_by(one => one.latest())?.baseline]
  expect @column(:cells(none), "excluded") == [some(@cycles.count(cycle => cycle.is_excluded))]
  expect @column(:sisters("a", none), "cycle").filter_map(number => number).first()
    == all.map(one => one.latest()).max()
}

type Actions = List<Action> where it.size <= 30

fn expect_same_answers(state: State, twin: State) {
  queries: List<Query> = [
    :setup("a"),
    :steps("a"),
    :cycles("a", 0),
    :fade("a"),
    :cells(none),
    :sisters("a", none),
  ]
  for query in queries { expect rows(state, query) == rows(twin, query) }
}

test "reports agree with the model, and choices that are taken back leave no trace" (
  eol_run: EolRun,
  named: Named?,
  actions: Actions,
) {
  var lab = Lab()
  lab.perform(:name(named))
  start: List<Action> = [:set(eol_run, none), :cycle(:large, 1, 1), :cycle(:large, 2, 1)]
  for action in start + actions {
    lab.perform(action)
    lab.check_reports()
  }

  var cleared = copy lab.state
  cleared.change_setup("a", ["baseline_cycle=-"])
  expect_same_answers(cleared, lab.unnamed)

  lab.state.set_exclusion("a", Span { first: 1, last: lab.cycles.size }, none)
  expect_same_answers(lab.state, lab.untouched)
}
