fn outcome(completions: [Duration?]) -> Outcome {
  Outcome { completions, traffic: Traffic { sent: 9, lost: 2, duplicated: 1 } }
}

test "a percentile is one of the times" {
  times = List.filled_by(20, at => (at + 1) * 1ms)
  expect [50, 95, 96, 100].map(percent => percentile(times, percent)) == [10ms, 19ms, 20ms, 20ms]
  expect percentile([7ms], 50) == 7ms
}

test "the mean of very long times doesn't overflow" {
  expect mean(List.filled(100, 200_000_000h)) == 200_000_000h
}

test "the summary only compares the jobs that finished both ways" {
  expect summary(outcome([30ms, 1005us, none, 1s]), outcome([2ms, 50ms, 7ms, none])) == """
                        late binding  random
    jobs finished             3 of 4  3 of 4
    mean ms                   15.502  26.000
    median ms                  1.005   2.000
    95th percentile ms        30.000  50.000
    slowest ms                30.000  50.000
    messages sent                  9       9
    messages lost                  2       2
    messages repeated              1       1
    The times only cover the 2 jobs that finished both ways.

    """
}

test "there are no times if no job finished" {
  expect not summary(outcome([none]), outcome([1s])).contains(" ms")
}

test "the summary's times match their definitions" (first: u16, rest: List<u16>) {
  times = ([first] + rest).map(micros => Int(micros) * 1us)
  lines = summary(outcome(times.map(time => time)), outcome(List.filled(times.size, 1s))).lines()

  // Each is the shortest time that at least this share of the jobs are within.
  ranked = [50, 95, 100].map(percent => {
    times.filter(time => times.count(other => other <= time) * 100 >= percent * times.size).min()
      else panic("every job is within the longest time")
  })

  for at, time in [times.sum(time => time.micros()) / times.size * 1us] + ranked {
    expect lines[2 + at].words().list().last_items(2) == [milliseconds(time), "1000.000"]
  }
}
