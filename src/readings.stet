// One look at a thread's or the processors' counters in /proc, and what two of them show.
import ./allocation { Load, whole }
import ./cpus { Cpus }
import ./machine { Id }

const no_setaffinity_flag = 0x0400_0000  // Linux's PF_NO_SETAFFINITY.
const tick_micros = 10_000  // Start and idle times are counted in Linux's USER_HZ, which is 100.

pub type Counter = Int where 0 <= it < 1 << 62

// From the file `stat`. An id can be used again, but not with the same `started`.
pub data Identity { id: Id, name: Text, started: Counter, is_bound: Bool }

// From the file `status`. `sleeps` counts the times that the thread chose to stop running. Linux
// goes on listing one that has ended, until it's reaped.
pub data Status { is_runnable: Bool, has_ended: Bool = false, sleeps: Counter, allowed: Cpus }

// From the file `schedstat`.
pub data Times { ran_ns: Counter, waited_ns: Counter }

pub fn Times.total_ns(self) -> Int { @ran_ns + @waited_ns }

pub data Reading { identity: Identity, status: Status, times: Times, at: MonotonicTime }

pub data Usage { ran: Load, waited: Load } where ran + waited <= whole

fn counter(digits: [u8]) -> Counter? { Counter.of(try digits.parse_digits(10)) }

// The name is in parentheses, and may hold any bytes, including spaces and more parentheses.
pub fn parse_stat(stat: [u8]) -> Identity? {
  (id, some(rest)) = stat.cut_bytes(" (") else return none
  (name, some(after_name)) = rest.cut_last(')') else return none
  fields = after_name.words().list()
  flags = try counter(try fields.get(6))
  Identity {
    id: try Id.of(try id.to_int()),
    name: name.trim_partial_char().utf8_lossy(),
    started: try counter(try fields.get(19)),
    is_bound: (flags & no_setaffinity_flag) != 0,
  }
}

pub fn parse_status(status: [u8]) -> Status? {
  state = try field(status, "State:")
  Status {
    is_runnable: state.starts_with("R"),
    has_ended: state.starts_with("Z") or state.starts_with("X"),
    sleeps: try counter(try field(status, "voluntary_ctxt_switches:")),
    allowed: try cpus.parse(try (try field(status, "Cpus_allowed_list:")).utf8()),
  }
}

fn field(status: [u8], key: Str) -> [u8]? {
  for line in status.split('\n') {
    if line.strip_prefix(key) is some(value) { return value.trim() }
  }

  none
}

pub fn parse_schedstat(schedstat: [u8]) -> Times? {
  [ran, waited, ..] = schedstat.words().list() else return none
  Times { ran_ns: try counter(ran), waited_ns: try counter(waited) }
}

// Returns none if these plainly aren't readings of the same thread.
pub fn usage_between(first: Reading, last: Reading) -> Usage? {
  require first.at < last.at

  claim (result is not none)
    == (first.identity.started == last.identity.started
      and first.times.ran_ns <= last.times.ran_ns
      and first.times.waited_ns <= last.times.waited_ns)

  // A thread that never slept wanted a whole processor, however little it was given.
  claim if result is some(usage)
      and first.status.is_runnable
      and last.status.is_runnable
      and first.status.sleeps == last.status.sleeps {
    usage.ran + usage.waited == 1000
  }

  usage = usage_over(try gain_between(first, last), last.at - first.at)

  // Linux only counts a wait once it's over, so a thread that's shut out altogether shows none.
  if never_slept(first, last) { usage.filled() } else { usage }
}

fn gain_between(first: Reading, last: Reading) -> Times? {
  if first.identity.started != last.identity.started { return none }
  Times {
    ran_ns: try Counter.of(last.times.ran_ns - first.times.ran_ns),
    waited_ns: try Counter.of(last.times.waited_ns - first.times.waited_ns),
  }
}

// The usage of a thread that was waiting whenever it didn't run.
pub fn Usage.filled(self) -> Usage {
  claim result.ran == @ran and result.ran + result.waited == 1000

  Usage { ran: @ran, waited: whole - @ran }
}

pub fn never_slept(first: Reading, last: Reading) -> Bool {
  first.identity.started == last.identity.started
    and first.status.is_runnable
    and last.status.is_runnable
    and first.status.sleeps == last.status.sleeps
}

// How long the thread had been waiting when it was read, in nanoseconds. The counters show that
// once the wait is over, since they then gain more than the time that has passed.
pub fn wait_before(reading: Reading, later: Reading) -> Counter {
  require reading.at <= later.at

  // However the waiting that was counted really fell on each side of the reading, the answer is
  // never too much, and is too little by no more than the rest of the time between the readings.
  spec gained = later.times.waited_ns - reading.times.waited_ns
  spec running = later.times.ran_ns - reading.times.ran_ns
  claim every since in 0..=gained {
    rest = 1000 * (later.at - reading.at).micros() - running - since
    if reading.identity.started == later.identity.started and running >= 0 and rest >= 0 {
      gained - since - rest <= result <= gained - since
    }
  }

  ran = later.times.ran_ns - reading.times.ran_ns
  waited = later.times.waited_ns - reading.times.waited_ns
  if reading.identity.started != later.identity.started or ran < 0 or waited < 0 { return 0 }
  (ran + waited - 1000 * (later.at - reading.at).micros()).clamp(0, waited)
}

// What a reading would have shown at the moment `at`, a little before it was taken. `earlier` is
// from before that moment, unless the thread is newer. Only what surely came later is taken off.
pub fn backdated(reading: Reading, earlier: Reading?, at: MonotonicTime) -> Reading {
  require at <= reading.at
  claim result.at == at and result.identity == reading.identity
  claim result.times.ran_ns <= reading.times.ran_ns
    and result.times.waited_ns <= reading.times.waited_ns
    and reading.times.total_ns() - result.times.total_ns() <= 1000 * (reading.at - at).micros()
  claim if earlier is some(first) and never_slept(first, reading) {
    result.status == reading.status
  }

  // If it may have slept meanwhile, it keeps all that it had time to run before that moment.
  claim if earlier is some(first) and first.status.sleeps != reading.status.sleeps {
    result.times.waited_ns == reading.times.waited_ns
      and result.times.ran_ns
        >= min(reading.times.ran_ns, first.times.ran_ns + 1000 * (at - first.at).micros())
  }

  var then = Reading { ..reading, at }
  first = earlier else reading.at_birth(at)
  gained = gain_between(first, reading) else return then
  late_ns = 1000 * (reading.at - at).micros()
  if reading.status.is_runnable and reading.status.sleeps == first.status.sleeps {
    // All that it gained was in one spell, which is still going on.
    ran_ns = min(gained.ran_ns, late_ns)
    then.times.ran_ns -= ran_ns
    then.times.waited_ns -= min(gained.waited_ns, late_ns - ran_ns)
    then.status.is_runnable = first.status.is_runnable or gained.total_ns() >= late_ns
  } else if earlier is not none {
    then.times.ran_ns -= (gained.ran_ns - 1000 * (at - first.at).micros()).clamp(0, late_ns)
  }

  then
}

fn Reading.at_birth(self, at: MonotonicTime) -> Reading {
  status = Status { ..@status, is_runnable: false, sleeps: 0 }
  Reading { ..self, status, times: Times { ran_ns: 0, waited_ns: 0 }, at }
}

// The earliest that the tick can be, this long after a moment in the given one.
pub fn tick_after(tick: Counter, time: Duration) -> Counter {
  require time >= 0s

  tick + time.micros() / tick_micros
}

// For a thread that started during a window, which itself began no earlier than the tick `opened`.
pub fn usage_of_new(reading: Reading, opened: Counter, window: Duration) -> Usage {
  require window > 0s, opened <= reading.identity.started

  // If it has never slept, it has wanted a processor since the end of the tick that it started in.
  claim if reading.status.is_runnable and reading.status.sleeps == 0 {
    result.ran + result.waited
      >= 1000 * (window.micros() - 10_000 * (reading.identity.started + 1 - opened))
        / window.micros()
  } else {
    result == usage_over(reading.times, window)
  }

  usage = usage_over(reading.times, window)
  if not reading.status.is_runnable or reading.status.sleeps > 0 { return usage }
  ticks_before = reading.identity.started + 1 - opened
  if ticks_before > window.micros() / tick_micros { return usage }
  lived = whole * (window.micros() - ticks_before * tick_micros) / window.micros()
  Usage { ran: usage.ran, waited: max(usage.waited, lived - usage.ran) }
}

// Rounds down, so that rounding never makes an overload. The counters can gain more than the time
// that passed, since Linux adds to them late.
pub fn usage_over(times: Times, elapsed: Duration) -> Usage {
  require elapsed > 0s
  claim result.ran + result.waited == min((times.ran_ns + times.waited_ns) / elapsed.micros(), 1000)

  // Nanoseconds in each microsecond are thousandths.
  ran = min(times.ran_ns / elapsed.micros(), whole)
  demand = min((times.ran_ns + times.waited_ns) / elapsed.micros(), whole)
  Usage { ran, waited: demand - ran }
}

// From /proc/stat: the ticks that each online processor has spent idle, or waiting for a disk.
pub data Idle { ticks: Map<Int, Counter>, at: MonotonicTime }

pub fn parse_idle_ticks(stat: [u8]) -> Map<Int, Counter>? {
  var ticks = Map<Int, Counter>()
  for line in stat.split('\n') {
    fields = line.strip_prefix("cpu") else continue
    if fields.starts_with(" ") { continue }  // This line has the totals.
    [cpu, _user, _nice, _system, idle, iowait, ..] = fields.words().list() else return none
    ticks[try cpu.parse_digits(10)] = try Counter.of((try counter(idle)) + (try counter(iowait)))
  }

  if ticks.is_empty() { none } else { ticks }
}

// How much of the time between the readings the processor wasn't idle, or none if it was offline at
// either. This goes by the clock and not by the busy ticks, which Linux only samples.
pub fn used_between(first: Idle, last: Idle, cpu: Int) -> Load? {
  require first.at < last.at

  // The ticks are rounded, so they can gain more than the time that passed, or even lose one.
  spec micros = (last.at - first.at).micros()
  claim if first.ticks.get(cpu) is some(from) and last.ticks.get(cpu) is some(to) {
    result is some(used)
      and used == (1000 * (micros - 10_000 * (to - from)) / micros).clamp(0, 1000)
  } else {
    result is none
  }

  ticks = max((try last.ticks.get(cpu)) - (try first.ticks.get(cpu)), 0)
  elapsed = (last.at - first.at).micros()
  if ticks > elapsed / tick_micros { return 0 }
  whole * (elapsed - ticks * tick_micros) / elapsed
}
