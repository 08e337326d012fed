import ./design { Node }
import ./timing { Windows, max_time }

fn node(period: PositiveTicks, offset: Ticks, length: Ticks) -> Node {
  Node { windows: Windows { period, offset, length } }
}

fn events_before(wiring: Wiring, end: Ticks) -> Text {
  var calendar = Calendar.new(wiring), seen = List<Text>()
  while calendar.take_before(end) is some(event) {
    seen.push("{event.time} {event.action.name} {event.member}")
  }

  seen.join(", ")
}

test "at each instant the writes come before the reads" {
  wiring = Wiring {
    sensors: [node(4, 0, 0)],
    tasks: [node(4, 0, 4), node(3, 1, 1), node(4, 0, 2)],
    motors: [node(9, 4, 0)],
    writers: [],
    slots: [],
  }

  expect events_before(wiring, 5)
    == "0 sample 0, 0 release 0, 0 release 2, 1 release 1, 2 publish 1, 2 publish 2, "
      + "4 publish 0, 4 sample 0, 4 drive 0, 4 release 0, 4 release 2, 4 release 1"
}

test "the longest periods and offsets don't overflow" {
  tasks = [node(max_time, max_time - 1, max_time), node(max_time, max_time, max_time)].list()
  wiring = Wiring { sensors: [], tasks, motors: [], writers: [], slots: [] }
  expect events_before(wiring, max_time) == "{max_time - 1} release 0"
}

test "an empty calendar has nothing before any limit" {
  var calendar = Calendar.new(Wiring { sensors: [], tasks: [], motors: [], writers: [], slots: [] })
  expect calendar.next_time(50) == 50 and calendar.take_before(50) is none
}
