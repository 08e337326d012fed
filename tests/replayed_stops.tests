import letkernel { Difference, Kernel, Recording, Ticks }
import ./helpers/steering { Trial, recorded, recorded_run, replayed, steering }

// The wheel stops at 40, and is restarted at each of these times.
fn stall(restarts: [Ticks]) -> Trial {
  Trial { until: 71, slow: [20, 30], restarts: copy restarts }
}

// Users have files with this layout, so it has to stay readable.
const saved_text = `{"letkernel_recording":2,"end":71,"sensors":[`
  + `{"name":"encoder","period":10,"offset":0,"width":1,"values":[0,10,20,30,40,50,60,70]}],`
  + `"tasks":[{"name":"steer","period":10,"offset":0,"deadline":10,`
  + `"on_time":[true,true,false,false,true,true,true]}],`
  + `"motors":[{"name":"wheel","period":10,"offset":0,"width":1,`
  + `"values":[0,100,110,110,-1,-1,150,160],`
  + `"restarts":[false,false,false,false,false,false,true,false]}]}`

test "a recording's text has the safe values and the restarts, and reads back" {
  expect recorded(stall([each(51, 60)])).to_text() == saved_text
  expect Recording.from_text(saved_text).to_text() == saved_text
}

test "text whose restarts no run could have written is refused" {
  (right, wrong) = each(
    (`"letkernel_recording":2`, `"letkernel_recording":1`),
    (`"letkernel_recording":2`, `"letkernel_recording":3`),
    ("true,false]", "true]"),
    ("true,false]", "true,false,false]"),
    ("60,70]", `60,70],"restarts":[false,false,false,false,false,false,false,false]`),
  )

  expect Recording.from_text(saved_text.replace(right, wrong)) fails :bad_text(_)
}

test "a replay stops and restarts a motor as the run did" {
  (time, last_values) = each((50, [140, 150, 160]), (51, [-1, 150, 160]), (71, [-1, -1, -1]))
  (replay, driven) = replayed(steering(), Recording.from_text(recorded(stall([time])).to_text()))
  expect driven[..5] == [0, 100, 110, 110, -1] and driven[5..] == last_values
  expect replay.difference_count() == 0
}

test "a restart that does nothing isn't recorded" {
  expect recorded(stall([0, 31, 51, 51, 61])).to_text() == saved_text
}

test "a restart is recorded only if the update after it is" {
  limit = each(0, 45, 51, 55, 60)
  expect recorded(stall([51]), limit: limit).to_text()
    == recorded(stall([]), limit: limit).to_text()
  expect replayed(steering(), recorded(stall([51]), limit: 61)).1 == [0, 100, 110, 110, -1, -1, 150]
}

test "a replay with no limit shows what the channel held" {
  var design = steering()
  design.motors[0].age_limit = none
  (replay, driven) = replayed(design, recorded(stall([51])))
  expect driven == [0, 100, 110, 110, 110, 140, 150, 160] and replay.difference_count() == 2
}

test "a replay with a tighter limit has the same restarts" {
  expect replayed(steering(limit: 10), recorded(stall([51]))).1
    == [0, 100, 110, -1, -1, -1, 150, 160]
}

test "a restart that the run didn't need isn't there in a replay with a tighter limit" {
  trial = Trial { ..stall([51]), until: 81 }
  (recording, driven) = recorded_run(trial, steering(limit: 1000), limit: 100)
  expect driven == [0, 100, 110, 110, 110, 140, 150, 160, 170]

  (replay, driven_again) = replayed(steering(), recording)
  expect driven_again == [0, 100, 110, 110, -1, -1, -1, -1, -1]
  expect replay.compared_count() == 9 and replay.difference_count() == 5
}

test "a limit can be tried on a recording that had none" {
  var design = steering()
  design.motors[0].age_limit = none
  (replay, driven) = replayed(steering(), recorded(stall([51]), design))
  expect driven == [0, 100, 110, 110, -1, -1, -1, -1]
  expect replay.first_difference()
    == Difference { time: 40, motor: "wheel", position: 0, recorded: 110, replayed: -1 }
}

test "the room for restarts counts toward a recording's size" {
  // Each period takes 18 bytes, and 1 more for the restart.
  var kernel = Kernel.new(steering())
  expect kernel.record(((1 << 48) / 19 + 1) * 10 + 1) fails :too_large
}
