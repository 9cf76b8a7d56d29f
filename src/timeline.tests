// Returns the latest doubtful time after hearing these, when a stream can lag by 100.
fn doubt_after(times: [(Stream, Int)]) -> Int? {
  var timeline = Timeline.new(100)
  for (stream, time) in times { timeline.hear(stream, time) }
  timeline.doubtful_until.map(time => Int(time))
}

fn each_order() -> (Stream, Stream) { each((Stream.sensor, Stream.wheels), (:wheels, :sensor)) }

test "nothing is doubtful unless a time goes back" {
  (first, other) = each_order()
  expect doubt_after([(first, 500), (first, 500), (other, 450), (other, 460)]) is none
}

test "the other stream is doubted until the new clock has run for longer than the lag" {
  (first, other) = each_order()
  expect doubt_after([(first, 500), (first, 7), (first, 107), (other, 450)]) == 450
  expect doubt_after([(first, 500), (first, 7), (first, 108), (other, 450)]) is none
  expect doubt_after([(first, 500), (first, 7), (other, 450), (first, 108), (other, 460)]) == 450
}

test "a time that's too early to be on the old clock ends the doubt" {
  (first, other) = each_order()
  expect doubt_after([(first, 500), (first, 0), (other, 400)]) == 400
  expect doubt_after([(first, 500), (first, 0), (other, 399), (other, 450)]) is none
}

test "the other stream going back too ends the doubt, and doesn't start another" {
  (first, other) = each_order()
  expect doubt_after([(first, 50), (first, 0), (other, 45), (other, 0), (other, 9), (first, 9)])
    is none
}

test "a stream that goes back again starts the wait again" {
  (first, other) = each_order()
  expect doubt_after([
    (first, 500),
    (first, 0),
    (first, 90),
    (first, 80),
    (first, 180),
    (other, 85),
  ]) == 85
}
