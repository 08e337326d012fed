import letkernel { Channel, Difference, Recording, Sensor }
import ./helpers/steering { Trial, recorded, recorded_run, replayed, steering }

const outage = Trial { until: 81, missed: [30, 40], restarts: [60] }

// Users have files with this layout, so it has to stay readable.
const saved_text = `{"letkernel_recording":3,"end":81,"sensors":[`
  + `{"name":"encoder","period":10,"offset":0,"width":1,"values":[0,10,20,20,20,50,60,70,80],`
  + `"missed":[false,false,false,true,true,false,false,false,false]}],`
  + `"tasks":[{"name":"steer","period":10,"offset":0,"deadline":10,`
  + `"on_time":[true,true,true,true,true,true,true,true]}],`
  + `"motors":[{"name":"wheel","period":10,"offset":0,"width":1,`
  + `"values":[0,100,110,120,120,-1,150,160,170],`
  + `"restarts":[false,false,false,false,false,false,true,false,false]}]}`

test "a recording's text has the missed samples, and a replay misses the same ones" {
  (recording, driven) = recorded_run(outage, steering(), limit: 100)
  expect driven == [0, 100, 110, 120, 120, -1, 150, 160, 170]
  expect recording.to_text() == saved_text

  (replay, driven_again) = replayed(steering(), Recording.from_text(saved_text))
  expect driven_again == driven and replay.difference_count() == 0
}

test "a replay judges the missed samples by its own limit" {
  (replay, driven) = replayed(steering(limit: 30), Recording.from_text(saved_text))
  expect driven == [0, 100, 110, 120, 120, 120, 150, 160, 170] and replay.difference_count() == 1
  expect replay.first_difference()
    == Difference { time: 50, motor: "wheel", position: 0, recorded: -1, replayed: 120 }
}

test "a sample that's missed in a replay keeps the first value of the replay's own design" {
  var design = steering()
  design.channels[0].initial = [7]
  expect replayed(design, recorded(Trial { ..outage, missed: [0] }, limit: 21)).1 == [0, 107, 110]
}

test "a recording that ends before any sample is missed keeps the earlier layouts" {
  var design = steering()
  version = each(1, 2)
  if version == 1 { design.motors[0].age_limit = none }
  text = recorded(outage, design, limit: 30).to_text()
  expect text.starts_with(`{"letkernel_recording":` + "{version},") and not text.contains("missed")

  longer = recorded(outage, design, limit: 31).to_text()
  expect longer.starts_with(`{"letkernel_recording":3,`) and Recording.from_text(longer) succeeds
}

test "only a sensor that missed a sample has a list of them, even if it has no values" {
  var design = steering()
  design.channels.push(Channel { name: "beat", initial: [] })
  design.sensors.push(Sensor { name: "pulse", writes: "beat", period: 50, offset: 5 })
  text = recorded(Trial { ..outage, missed: [55] }, design).to_text()
  expect text.count("missed") == 1 and text.contains(`"values":[],"missed":[false,true]`)
}

test "text whose missed samples no run could have written is refused" {
  (right, wrong) = each(
    (`"letkernel_recording":3`, `"letkernel_recording":1`),
    (`"letkernel_recording":3`, `"letkernel_recording":2`),
    (`"letkernel_recording":3`, `"letkernel_recording":4`),
    (`"missed":[false,`, `"missed":[`),
    (`"missed":[false,`, `"missed":[false,false,`),
    ("160,170]", `160,170],"missed":[false,false,false,true,true,false,false,false,false]`),
  )

  expect Recording.from_text(saved_text.replace(right, wrong)) fails :bad_text(_)
}
