// A simulated Linux, in which reading /proc takes time, and the threads carry on meanwhile. All
// times are in microseconds, from when the tool starts.
import sim
import system { At, FileTime, Fs, Stat }
import ./machine { Window }
import ./measure
import ./proc_files

const read_time = 10        // For each file. A listing takes 1 for each thread.
const start_tick = 100_000  // When the tool started, in ticks since boot.
pub const never_ever = 1_000_000_000

// A thread wakes, waits for the processor, runs, and sleeps again.
pub data Spell { woke: Int, ran_from: Int, slept: Int }

pub fn working(from_ms: Int, to_ms: Int) -> Spell {
  Spell { woke: 1000 * from_ms, ran_from: 1000 * from_ms, slept: 1000 * to_ms }
}

// The same spell in every period, from a second before the tool starts until `end_ms`.
pub fn repeated(spell: Spell, period_ms: Int, end_ms: Int) -> List<Spell> {
  List.filled_by((1000 + end_ms) / period_ms, at => {
    by = 1000 * (at * period_ms - 1000)
    Spell { woke: spell.woke + by, ran_from: spell.ran_from + by, slept: spell.slept + by }
  })
}

// A thread, which may only use processor 1.
pub data Life {
  id: Int,
  process_id: Int,
  spells: List<Spell> = [],
  born: Int = -100_000_000,
  took_id: Int? = none,  // When it took over its id, and `born` with it, by calling exec.
  died: Int = never_ever,
  reaped: Int = never_ever,  // It's listed until then.
  stands_for: Int = 1,       // It takes as long to read as this many threads.
}

pub fn process(id: Int, take spells: List<Spell>) -> Life { Life { id, process_id: id, spells } }

// A process with about this many threads that only sleep. Their ids start at 200.
pub fn sleepers(count: Int) -> List<Life> {
  List.filled_by(40, at => Life { id: 200 + at, process_id: 200, stands_for: count / 40 })
}

pub fn Life.running_time(self, from: Int, to: Int) -> Int {
  @spells.sum(spell => max(min(spell.slept, to) - max(spell.ran_from, from), 0))
}

pub fn Life.runnable_time(self, from: Int, to: Int) -> Int {
  @spells.sum(spell => max(min(spell.slept, to) - max(spell.woke, from), 0))
}

fn Life.file(self, name: Str, now: Int) -> Text? {
  var state = if @spells.any(spell => spell.woke <= now < spell.slept) { "R" } else { "S" }
  if now >= @died { state = "Z" }
  match name {
    "stat" => proc_files.stat(@id, "t{@id}", state, started: start_tick + @born.floor_div(10_000))
    "status" => proc_files.status(state, "1", sleeps: @spells.count(spell => spell.slept <= now))
    "schedstat" => {
      // Linux adds a wait only when it's over.
      waited =
        @spells.sum(spell => if spell.ran_from <= now { spell.ran_from - spell.woke } else { 0 })
      proc_files.schedstat(1000 * @running_time(@born, now) + 1, 1000 * waited)
    }
    "cgroup" => ""
    else => none
  }
}

// A sleep lasts at least a millisecond, so a read moves the clock on instead.
port Reads {
  spend(time: Int) -> Int  // Returns the time once it's spent.
}

// The tool is suspended once it has read the clock or a file this many times.
pub data Pause { after_steps: Int = 0, time: Int = 0 }

type Stopwatch { start: MonotonicTime, pause: Pause, steps: Int = 0, spent: Int = 0 }

Stopwatch is Reads {
  fn spend(edit self, time: Int) -> Int {
    if @steps == @pause.after_steps { @spent += @pause.time }
    @steps += 1
    @spent += time
    (Clock.monotonic() - @start).micros() + @spent
  }
}

type SlowClock { start: MonotonicTime }

SlowClock is Clock {
  fn monotonic(self) -> MonotonicTime { @start + Reads.spend(0) * 1us }

  forward now, monotonic_micros
}

// `edges` has the times at which the processors were read.
type Linux { lives: List<Life>, tool: Life, edges: List<Int> = [] }

fn Linux.listed(self, now: Int) -> List<Life> {
  @lives.filter(life => (life.took_id else life.born) <= now < life.reaped)
}

fn Linux.file(edit self, path: [Text]) -> Text? {
  if path is ["proc", _, "task", id, name] {
    life = try @lives.first_where(life => "{life.id}" == id)
    then = Reads.spend(read_time * life.stands_for)
    return (try @listed(then).first_where(listed => listed.id == life.id)).file(name, then)
  }

  now = Reads.spend(read_time)
  match path {
    ["proc", "self", "stat"] => @tool.file("stat", now)
    ["proc", "stat"] => {
      @edges.push(now)
      idle = 100_000_000 + now - @lives.sum(life => life.running_time(0, now))
      proc_files.stat_after([idle / 10_000], processors: [1])
    }
    [.., "online"] => "1\n"
    [.., "isolated"] => "\n"
    else => none
  }
}

fn names_in(at: At) -> List<Text> {
  :path(path) = at else panic("not a path")
  path.display().split('/').filter(name => name != "").map(name => copy name)
}

Linux is Fs {
  fn read(edit self, at: At, _max_bytes: Int) -> Fs.read {
    :ok((@file(names_in(at)) else return :failed(:missing)).into_bytes())
  }

  fn list(self, at: At) -> Fs.list {
    ["proc", id, "task"] = names_in(at) else return :ok(
      Set.of(@listed(Reads.spend(read_time)).map(life => "{life.process_id}")).keys()
    )

    time = @lives.sum(life => if "{life.process_id}" == id { life.stands_for } else { 0 })
    :ok(
      @listed(Reads.spend(time)).filter(life => "{life.process_id}" == id).map(life => "{life.id}")
    )
  }

  fn stat_path(self, at: At) -> Fs.stat_path {
    ["proc", _, "task", id] = names_in(at) else panic("not a thread's folder")
    if not @listed(Reads.spend(read_time)).any(life => "{life.id}" == id) {
      return :failed(:missing)
    }

    :ok(Stat {
      kind: :folder,
      size: 0,
      modified: FileTime { seconds: 0, subsecond_nanos: 0 },
      device: 0,
      inode: 0,
    })
  }

  forward begin, write, list_with_stat, prefetch, mkdir, mkdir_above, rename, remove
}

// `windows[at]` ran from `edges[at]` to `edges[at + 1]`.
pub data Measured { windows: List<Window>, edges: List<Int> }

pub fn measure_among(
  lives: [Life],
  length: Duration,
  count: Int,
  pause: Pause = Pause {},
  tool_born: Int = 0,  // It's earlier if a shell became the tool.
) -> Measured {
  sim.set_max_delay(0ms)
  tool = Life { id: 900, process_id: 900, born: tool_born }
  var linux = Linux { lives: lives.sorted_by(life => life.id), tool }
  start = Clock.monotonic()
  measured = with Reads = Stopwatch { start, pause } {
    with Clock = SlowClock { start }, Fs = edit linux { measure.measure(length, count) }
  }

  Measured { windows: measured.windows, edges: linux.edges.last_items(count + 1).map(at => at) }
}

pub fn demand_of(window: Window, id: Int) -> Int {
  window.threads.sum(thread => if thread.id == id { Int(thread.demand()) } else { 0 })
}

// A wait that crosses an end of the window may be out by a hundredth of the window, and 2,000
// threads take 2 ms to list, which is another.
pub const tolerance = 25
