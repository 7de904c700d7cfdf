// When a trial's time is up. The change on trial may be to the machine's own time server, so time
// is measured by the clock that counts from boot, which nobody can set. The date is only relied on
// across a restart.
import io
import json { Json }
import time
import unix { Process }

// A reading of both clocks. `boot` is the kernel's id for this run of the machine.
pub data Instant { date: Moment, boot: Text, uptime: time.Milliseconds }
pub data Deadline { start: Instant, length: time.Milliseconds }

pub Deadline is Json

// Returns none once the deadline has passed.
pub fn Deadline.time_left(self, now: Instant) -> Duration? {
  // No setting of a clock gives a trial more time than was asked for.
  claim if result is some(left) { 0s < left <= @length }

  // Until the machine restarts, a trial lasts just as long as was asked, whatever the date says.
  claim if now.boot == @start.boot and 0s <= @start.uptime <= now.uptime {
    (result is none) == (now.uptime.micros() >= @start.uptime.micros() + @length.micros())
  }

  // After a restart it lasts just as long by the date, unless that's now before the start.
  claim if now.boot != @start.boot and @start.date <= now.date {
    (result is none) == (now.date - @start.date >= @length)
  }

  elapsed = if now.boot == @start.boot {
    now.uptime - @start.uptime
  } else {
    now.date - @start.date
  }

  // If the clock has gone back past the start, nobody can tell how long it's been.
  if 0s <= elapsed < @length { @length - elapsed } else { none }
}

pub fn Deadline.has_passed(self, now: Instant) -> Bool { @time_left(now) is none }

pub fn Instant.now() -> Instant {
  Instant {
    boot: copy io.read_text("/proc/sys/kernel/random/boot_id").trim(),
    date: Moment.from_ms(Clock.now().ms()),
    uptime: Duration.from_ms(Process.read_clock(:since_boot) / 1_000_000),
  }
}
