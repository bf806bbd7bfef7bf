// How every script measures its work. One that finds a fault fails, and so exits with 1.

import unix { Process }

pub data Fault { report: Text }

// The time is the processor's, so a busy machine adds little. The memory is the script's peak so
// far, so a script's smaller limits have to come first.
pub data Usage { time: Duration, megabytes: Int }

pub data Limit { time: Duration, megabytes: Int? = none }

// Does some work, and returns its result and what it used.
pub fn measure<T, E>(work: fn() -> T fails E) -> (T, Usage) {
  before = usage_so_far()
  answer = work()
  after = usage_so_far()
  (answer, Usage { ..after, time: after.time - before.time })
}

fn usage_so_far() -> Usage {
  :ok(user, kernel, peak) = Process.resource_usage() else panic("the usage isn't known")
  Usage { time: Duration.from_ms((user + kernel) / 1000), megabytes: peak / 1_000_000 }
}

// Does some work and returns its result, or fails if it went over the limit.
pub fn Limit.enforce<T, E>(self, name: Str, work: fn() -> T fails E) -> T {
  (answer, used) = measure(work)
  var report = "{name}: {used.time} of {@time}", fits = used.time <= @time
  if @megabytes is some(most) {
    report += ", and {used.megabytes} MB of {most}"
    fits = fits and used.megabytes <= most
  }

  print_or_fail(report, fits)
  answer
}

// Fails if the slowest run took over four times as long as the fastest, plus some slack for noise.
pub fn check_times_are_close(name: Str, times: [Duration], slack: Duration) {
  [fastest, .., slowest] = times.sorted() else panic("it takes two times to compare")
  print_or_fail("{name}: the times are {times}", slowest <= fastest * 4 + slack)
}

fn print_or_fail(report: Str, has_passed: Bool) {
  if not has_passed { fail Fault { report } }
  Console.print(report)
}
