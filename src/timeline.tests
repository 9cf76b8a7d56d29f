// Returns the timeline after hearing these, when a stream can lag by 100.
fn after(times: [(Stream, Int)]) -> Timeline {
  var timeline = Timeline.new(100)
  for (stream, time) in times { timeline.hear(stream, time) }
  timeline
}

fn each_order() -> (Stream, Stream) { each((Stream.sensor, Stream.wheels), (:wheels, :sensor)) }

test "nothing is doubtful unless a time goes back" {
  (first, other) = each_order()
  timeline = after([(first, 500), (first, 500), (other, 450), (other, 460)])
  expect not timeline.doubts(first) and not timeline.doubts(other)
  expect timeline.doubtful_until is none
}

test "the other stream is doubted until the new clock has run for longer than the lag" {
  (first, other) = each_order()
  expect after([(first, 500), (first, 7), (first, 107)]).doubts(other)
  expect not after([(first, 500), (first, 7), (first, 107)]).doubts(first)
  expect not after([(first, 500), (first, 7), (first, 108)]).doubts(other)
}

test "the last doubtful reading is remembered until a time goes back" {
  heard: List<(Stream, Int)> = [
    (:wheels, 500),
    (:wheels, 7),
    (:sensor, 450),
    (:wheels, 108),
    (:sensor, 460),
  ]

  expect after(heard).doubtful_until == 450
  expect after(heard + [(each(Stream.all), 0)]).doubtful_until is none
}

test "a time that's too early to be on the old clock doesn't end the doubt" {
  (first, other) = each_order()
  expect after([(first, 500), (first, 0), (other, 399)]).doubts(other)
}

test "the other stream going back too doesn't end the doubt, and starts another" {
  (first, other) = each_order()
  timeline = after([(first, 50), (first, 0), (other, 45), (other, 0), (other, 9), (first, 9)])
  expect timeline.doubts(other) and timeline.doubts(first)
}

test "a stream that goes back again starts the wait again" {
  (first, other) = each_order()
  expect after([(first, 500), (first, 0), (first, 90), (first, 80), (first, 180)]).doubts(other)
}
