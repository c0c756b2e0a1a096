fn at(ms: Int) -> MonotonicTime { MonotonicTime.distant_past() + Duration.from_ms(ms) }

// Three lanes, with a hold of one second.
fn three_lanes() -> Merger {
  var merger = Merger(1s)
  for lane, name in ["a", "b", "c"] { merger.insert_lane(lane, proof_only(name)) }
  merger
}

fn Merger.log(edit self, lane: Size, second: u8, text: Str, ms: Int) {
  @begin(lane, Moment.from_seconds(second), text, at(ms))
}

// Releases all that it can. A late entry ends with !, and a sequel begins with +.
fn Merger.drain(edit self, ms: Int) -> Text {
  var shown = List<Text>()
  while @release(at(ms)) is some(next) {
    prefix = if next.entry.is_sequel { "+" } else { "" }
    suffix = if next.is_late { "!" } else { "" }
    shown.push("{prefix}{next.entry.text.utf8_lossy()}{suffix}")
  }

  shown.join(" ")
}

test "a silent lane delays the others up to the limit, and no longer" {
  var merger = three_lanes()
  merger.log(0, 5, "a5", 0)
  merger.log(1, 3, "b3", 600)
  merger.log(1, 7, "b7", 700)
  expect merger.drain(999) == "" and merger.next_deadline() == at(1000)
  expect merger.drain(1000) == "b3 a5"
  expect merger.drain(1699) == "" and merger.drain(1700) == "b7"
  expect merger.next_deadline() is none
}

test "nothing waits once every lane has moved on" {
  var merger = three_lanes()
  merger.set_supply(2, :ended)
  for second in [u8(1), 3, 5] { merger.log(0, second, "a{second}", 0) }
  for second in [u8(2), 4, 6] { merger.log(1, second, "b{second}", 0) }
  expect merger.drain(0) == "a1 b2 a3"
}

test "an entry whose place has passed is late, and a tie isn't" {
  var merger = three_lanes()
  merger.log(0, 5, "a5", 0)
  expect merger.drain(1000) == "a5"
  for second in [u8(4), 5, 6, 2] { merger.log(1, second, "b{second}", 2000) }
  expect merger.drain(3000) == "b4! b5 b6 b2!"
}

test "ties go by arrival, and then by lane" {
  var merger = three_lanes()
  merger.log(2, 5, "c", 0)
  merger.log(1, 5, "b", 1)
  merger.log(0, 5, "a", 1)
  expect merger.drain(2000) == "c a b"
}

test "unread bytes are waited for past the limit" {
  var merger = three_lanes()
  merger.log(0, 5, "a5", 0)
  merger.set_supply(1, :unread)
  expect merger.drain(9000) == ""
  merger.log(1, 1, "b1", 0)
  merger.set_supply(1, :quiet)
  expect merger.drain(9000) == "b1 a5"
}

test "a trace that's being written stays whole, and delays nobody" {
  var merger = three_lanes()
  merger.log(0, 5, "a5", 0)
  merger.log(1, 4, "b4", 950)
  expect merger.drain(1000) == "a5"
  merger.join(1, ",more", at(1800))
  expect merger.drain(2799) == "" and merger.drain(2800) == "b4,more!"
}

test "an entry that's followed by half a line waits for its whole hold" {
  var merger = three_lanes()
  merger.log(0, 5, "a5", 0)
  merger.log(1, 4, "b4", 500)
  merger.set_supply(1, :mid_line)
  expect merger.drain(1499) == "a5" and merger.drain(1500) == "b4!"
}

test "lines that come after their entry was released keep its time" {
  var merger = three_lanes()
  merger.log(0, 5, "a5", 0)
  merger.log(1, 6, "b6", 0)
  expect merger.drain(1000) == "a5 b6"
  merger.join(0, "more", at(2000))
  expect merger.drain(3000) == "+more!"
}

test "an entry with no time blocks nothing, and is never late" {
  var merger = three_lanes()
  merger.log(0, 1, "a1", 0)
  merger.begin(0, none, "banner", at(0))
  merger.log(0, 2, "a2", 0)
  merger.log(1, 3, "b3", 0)
  expect merger.drain(1000) == "a1 banner a2 b3"
}

test "an entry that never stops growing is shown in pieces" {
  var merger = three_lanes()
  merger.log(0, 1, "a", 0)
  for step in 1..=20 { merger.join(0, ".", at(step * 500)) }
  expect merger.drain(10_499) == "" and merger.drain(10_500) == "a" + ".".repeat(19)
  expect merger.drain(11_000) == "+."
}

test "an entry is cut once it has a mebibyte, and keeps its time" {
  var merger = three_lanes()
  merger.log(0, 7, "x".repeat((1 << 20) - 1), 0)
  for line in ["a", "b", "c"] { merger.join(0, line, at(0)) }
  expect merger.release(at(1000))?.entry.text.size == 1 << 20
  rest = merger.release(at(1000))?.entry else panic("a piece is left")
  expect rest.text == "bc".bytes and rest.is_sequel and rest.time == Moment.from_seconds(7)
}

type LaneNumber = Size where it < 3
type Step = begin(LaneNumber, u8) | join(LaneNumber) | supply(LaneNumber, Supply) | wait(u8)

test "every line comes out once and in order, and just the overtaken are late" (steps: List<Step>) {
  var merger = three_lanes(), ms = 0, released = List<Release>()
  var written: List<Text> = ["", "", ""]
  for number, step in steps {
    match step {
      :begin(lane, second) => merger.log(lane, second, "{number},", ms)
      :join(lane) => merger.join(lane, "{number},", at(ms))
      :supply(lane, supply) => merger.set_supply(lane, supply)
      :wait(tenths) => ms += Int(tenths) * 100
    }

    if step is :begin(lane, _) | :join(lane) { written[lane].add("{number},") }
    while merger.release(at(ms)) is some(next) { released.push(next) }
  }

  for lane in 0..3 { merger.set_supply(lane, :quiet) }
  while merger.release(at(ms + 1000)) is some(next) { released.push(next) }

  for lane, text in written {
    expect released.filter(next => next.lane == lane).flat_map(next => next.entry.text)
      == text.bytes
  }

  for index, next in released {
    time = next.entry.time else continue
    expect next.is_late == released[..index].any(past => past.entry.time is some(t) and t > time)
  }
}

type Pause = Int where 0 <= it < 100

// An entry of a few lines, which its writer may take up to 99 ms apiece to write.
data Trace { lane: LaneNumber, second: u8?, pauses: [Pause; 4], supply_after: Supply, idle_ms: u16 }

test "a trace that's written without a stall comes out whole, with its time" (traces: List<Trace>) {
  var merger = three_lanes(), ms = 0, released = List<Release>()
  for number, trace in traces {
    merger.set_supply(trace.lane, :quiet)
    merger.begin(trace.lane, trace.second.map(s => Moment.from_seconds(s)), "{number}", at(ms))
    for pause in trace.pauses {
      ms += pause
      while merger.release(at(ms)) is some(next) { released.push(next) }
      merger.join(trace.lane, ".", at(ms))
    }

    merger.set_supply(trace.lane, trace.supply_after)
    ms += trace.idle_ms
  }

  for lane in 0..3 { merger.set_supply(lane, :ended) }
  while merger.release(at(ms)) is some(next) { released.push(next) }

  expect released.size == traces.size
  for number, trace in traces {
    expect released.any(next => {
      next.entry.text == "{number}....".bytes
        and next.lane == trace.lane
        and next.entry.time?.seconds() == trace.second.map(second => Int(second))
        and not next.entry.is_sequel
    })
  }
}

test "a lane that's behind offers nothing, and holds nobody up" {
  var merger = three_lanes()
  merger.set_supply(2, :ended)
  merger.log(0, 5, "a5", 500)
  merger.log(1, 3, "b3", 0)
  merger.set_supply(1, :behind)
  expect merger.drain(1499) == "" and merger.next_deadline() == at(1500)
  expect merger.drain(1500) == "a5"
  merger.set_supply(1, :quiet)
  expect merger.drain(1500) == "b3!"
}
