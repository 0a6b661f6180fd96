// Words each thing that happens under late binding, for --trace.
import ./late_binding { Happening }
import ./protocol { Placeholder, ToScheduler, ToWorker }
import ./report { milliseconds }
import ./workload { Job, Task }

pub fn line(jobs: [Job], now: Duration, happening: Happening) -> Text {
  what = match happening {
    :arrived(job) => "scheduler {jobs[job].scheduler} takes job {jobs[job].name}"
    :sent_to_worker(about, message, copies) => {
      said = to_worker(jobs, about, message)
      "scheduler {about.scheduler} -> worker {about.worker}: {said}{fate(copies)}"
    }
    :sent_to_scheduler(about, message, copies) => {
      said = to_scheduler(jobs, about, message)
      "worker {about.worker} -> scheduler {about.scheduler}: {said}{fate(copies)}"
    }
    :missed(about, message) => {
      "scheduler {about.scheduler} is silent, and misses: {to_scheduler(jobs, about, message)}"
    }
    :turned_away(about) => {
      "worker {about.worker} is full, and turns away: {to_worker(jobs, about, :reserve)}"
    }
    :started(worker, task) => "worker {worker} starts {task_name(jobs, task)}"
    :finished(worker, task) => "worker {worker} finishes {task_name(jobs, task)}"
  }

  "{milliseconds(now).pad_start(10)}  {what}\n"
}

fn to_worker(jobs: [Job], about: Placeholder, message: ToWorker) -> Text {
  name = placeholder_name(jobs, about)
  match message {
    :reserve => "reserve {name}"
    :grant(task) => "grant {task_name(jobs, task)} for {name}"
    :cancel => "cancel {name}"
    :noted => "noted {name}"
  }
}

fn to_scheduler(jobs: [Job], about: Placeholder, message: ToScheduler) -> Text {
  name = placeholder_name(jobs, about)
  match message {
    :queued => "queued {name}"
    :callback => "callback {name}"
    :gave_up => "gave up {name}"
  }
}

fn fate(copies: Int) -> Str {
  if copies == 0 { " (lost)" } else if copies == 1 { "" } else { " (repeated)" }
}

fn placeholder_name(jobs: [Job], placeholder: Placeholder) -> Text {
  "{jobs[placeholder.job].name}/p{placeholder.number}"
}

fn task_name(jobs: [Job], task: Task) -> Text { "{jobs[task.job].name}/task{task.number}" }
