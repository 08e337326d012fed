import letkernel { Device, Kernel, Recording, Robot, Ticks }
import ./helpers/summing { one_slow_job, summing, summing_recording }

// Users have files with this layout, so it has to stay readable.
const saved_text = `{"letkernel_recording":1,"end":51,`
  + `"sensors":[{"name":"encoder","period":10,"offset":0,"width":1,"values":[0,10,20,30,40,50]}],`
  + `"tasks":[{"name":"sum","period":10,"offset":0,"deadline":10,`
  + `"on_time":[true,true,false,true,true]}],`
  + `"motors":[{"name":"wheel","period":10,"offset":0,"width":1,"values":[0,0,10,10,40,80]}]}`

test "a recording's text has each reading, outcome and update, and reads back" {
  expect summing_recording().to_text() == saved_text
  expect Recording.from_text(saved_text + each("", "\n")).to_text() == saved_text
}

test "text that's cut short at any point is refused" {
  expect Recording.from_text(saved_text.bytes[..each(0..saved_text.size)]) fails :bad_text(_)
}

test "text that isn't a recording is refused" {
  expect Recording.from_text(each("", "hello", `{}`, "[]", "null")) fails :bad_text(_)
  expect Recording.from_text(saved_text + saved_text) fails :bad_text(_)
}

test "text that no run could have written is refused" {
  twin = `{"name":"wheel","period":10,"offset":99,"width":1,"values":[]}`
  (right, wrong) = each(
    (`"letkernel_recording":1`, `"letkernel_recording":2`),
    (`"letkernel_recording":1,`, ""),
    (`"end":51`, `"end":50`),
    (`"end":51`, `"end":61`),
    (`"end":51`, `"end":-1`),
    (`"end":51`, `"end":51,"start":0`),
    (`"period":10`, `"period":0`),
    (`"width":1`, `"width":2`),
    (`"width":1`, `"width":72057594037927936`),
    (`"deadline":10,"on_time":[true,`, `"deadline":11,"on_time":[`),
    ("40,50]", "40]"),
    ("40,80]", "40,80,80]"),
    ("40,80]", "40,9223372036854775808]"),
    ("false,", ""),
    (`"motors":[`, `"motors":[` + twin + ","),
    (`"sensors":[`, `"sensors":[` + twin + "," + twin + ","),
    (`"tasks":[`, `"tasks":[{"name":"sum","period":99,"offset":0,"deadline":99,"on_time":[]},`),
  )

  expect Recording.from_text(saved_text.replace(right, wrong)) fails :bad_text(_)
}

test "a refusal says what's wrong with the text" {
  twin = `{"name":"wheel","period":10,"offset":99,"width":1,"values":[]},`
  (right, wrong, expected) = each(
    ("40,50]", "40]", "a sensor has the wrong number of values"),
    ("false,", "", "a task has the wrong number of jobs"),
    ("40,80]", "40]", "a motor has the wrong number of values"),
    ("40,80]", `40,80],"restarts":[]`, "a motor has the wrong number of restarts"),
    ("40,50]", `40,50],"restarts":[]`, "a sensor can't be restarted"),
    (
      "40,50]",
      `40,50],"missed":[]`,
      "a sensor has the wrong number of entries for its missed samples",
    ),
    ("40,80]", `40,80],"missed":[]`, "a motor can't miss a sample"),
    (`recording":1`, `recording":2`, "the layout isn't that version's"),
    (`"motors":[`, `"motors":[` + twin, "the name wheel is there twice"),
  )

  expect Recording.from_text(saved_text.replace(right, wrong)) fails :bad_text(reason)
    and reason == expected
}

data Extremes {}

Extremes is Robot {
  fn sample(edit self, _sensor: Device, time: Ticks, edit values: [Int]) {
    values[0] = if time == 0 { Int.min_value() } else { Int.max_value() }
  }

  fn drive(edit self, _motor: Device, _time: Ticks, _values: [Int]) {}
}

test "any name comes back whole, and so do the least and the greatest reading" {
  var design = summing(), robot = Extremes {}
  design.sensors[0].name = "a \"b\nc"
  design.tasks[0].name = each("", "Zürich \\ \r\t")
  var kernel = Kernel.new(design)
  kernel.record(100)
  kernel.simulate(edit robot, 11, _ => 11)

  text = kernel.recording().to_text()
  expect text.contains(`"a \"b\nc"`)
  expect text.contains("[-9223372036854775808,9223372036854775807]")
  read_back = Recording.from_text(text)
  expect read_back.to_text() == text and read_back.late_jobs()[0].task == design.tasks[0].name
  for size in 0..text.size {
    expect Recording.from_text(text.bytes[..size]) fails :bad_text(_)
  }
}
