import random
import ./samples { workload_of }

test "a scheduler keeps its jobs apart, and expects a reply for each placeholder" {
  jobs = workload_of("workers 1\njob a at 0s 1s\njob b at 0s 2s").jobs
  var scheduler = Scheduler(7, 1, Timing { retry: 3ms, wait: 10ms }, random.new(1))
  a = Placeholder { scheduler: 7, job: 0, number: 0, worker: 0 }
  b = Placeholder { ..a, job: 1 }
  expect scheduler.submit(0, jobs[0].groups) == [:send(a, :reserve), :expect_reply(a, 3ms)]
  expect scheduler.submit(1, jobs[1].groups) == [:send(b, :reserve), :expect_reply(b, 3ms)]
  expect scheduler.handle(b, :message(:callback)) == [:send(b, :grant(jobs[1].groups[0].tasks[0]))]

  replacement = Placeholder { ..a, number: 1 }
  expect scheduler.handle(a, :reply_due)
    == [:send(a, :cancel), :send(replacement, :reserve), :expect_reply(replacement, 3ms)]
}
