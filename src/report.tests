// These tests run the real main on small random machines, and judge it by what it prints alone. The
// rules are worked out again here, on bit masks, without the program's code.
import random
import server/scenarios { CommandResult, run_command }
import ./main
import ./model

// A thread's name and its process's name, and all of `all_marks` that cover it.
table Role | thread_name: Str  | process_name: Str | marks: Str {
  receiver | "can-rx"          | "sensord"         | "can-rx can-* sensord"
  sender   | "can-tx"          | "gateway"         | "can-* gate*"
  gauge    | "strain-gauge-re" | "sensord"         | "strain-gauge-reader strain-gauge-read* sensord"
  scanner  | "scan-rx"         | "logger"          | ""
  forger   | `\n  taskset 1`   | `\n\nFits`        | ""
  impostor | "taskset -pc 0 1" | "taskset -pc 0 2" | ""
}

const all_marks: List<Text> = [
  "can-rx", "can-*", "sensord", "gate*", "strain-gauge-reader", "strain-gauge-read*", "2",
]

data Worker {
  id: Int,
  role: Role,
  demand: allocation.Load,
  ran: Int,
  allowed: Int,
  cpuset: Int,
  is_bound: Bool,
}

// `used` has a number for each of the five processors, whether or not it's online.
data Rig { online: Int, isolated: Int, used: List<Int>?, workers: List<Worker>, marks: List<Text> }

fn Worker.has_mark(self, mark: Str) -> Bool { mark == "{@id}" or @role.marks.words().has(mark) }

fn random_rig(edit rng: random.Rng) -> Rig {
  var workers = List<Worker>()
  for id in 1..=rng.below(10) {
    allowed = (1 << rng.below(5)) | (rng.below(32) & rng.below(32) & rng.below(32))
    demand = model.Busyness.all[rng.below(model.Busyness.all.size)].demand
    workers.push(Worker {
      id,
      role: Role.all[rng.below(Role.all.size)],
      demand,
      ran: [demand / 3, demand, max(demand - 99, 0), max(demand - 100, 0)][rng.below(4)],
      allowed,
      cpuset: if rng.below(3) == 0 { allowed | rng.below(32) } else { 31 },
      is_bound: rng.below(8) == 0,
    })
  }

  rng.shuffle(edit workers)
  marks =
    all_marks.filter(mark => workers.any(worker => worker.has_mark(mark)) and rng.below(5) == 0)
  online: Int = 31 & ~(1 << rng.below(10))
  isolated = rng.below(32) & rng.below(32) & rng.below(32)
  var rig = Rig { online, isolated, used: none, workers, marks }
  if rng.below(4) > 0 { rig.used = random_use(rig, edit rng) }
  rig
}

// These often meet a threshold exactly, or miss it by one.
fn random_use(rig: Rig, edit rng: random.Rng) -> List<Int> {
  var used = List<Int>()
  for cpu in 0..model.cpu_count {
    own = rig.pinned_work(cpu)
    used.push(min([0, own, own + 99, own + 100, 899, 900, 1000][rng.below(7)], 1000))
  }

  if rng.below(2) == 0 {
    excess = Rig { ..rig, used }.uncounted() - 99 - rng.below(2)
    edit one = used[rng.below(model.cpu_count)]
    one = (one - excess).clamp(0, 1000)
  }

  used
}

fn Rig.online_cpus(self) -> List<Size> { model.set_of(@online).list() }

fn Rig.pinned_work(self, cpu: Int) -> Int {
  @workers.filter(worker => (worker.allowed & @online & ~(1 << cpu)) == 0).sum(worker => worker.ran)
}

fn Rig.uncounted(self) -> Int {
  used = @used else return 0
  @online_cpus().sum(cpu => used[cpu]) - @workers.sum(worker => worker.ran)
}

fn Rig.cpus_in_doubt(self) -> Int {
  used = @used else return 0
  if @uncounted() < 100 { return 0 }
  @online_cpus()
    .filter(cpu => used[cpu] >= 900 and used[cpu] - @pinned_work(cpu) >= 100)
    .sum(cpu => 1 << cpu)
}

fn listed(mask: Int) -> Text { model.set_of(mask).list().map(cpu => "{cpu}").join(",") }

fn capacity(mask: Int) -> Int { 1000 * model.set_of(mask).count() }

fn Rig.recording(self) -> Text {
  entries = @workers.map(
    worker => "\{'id':{worker.id},'name':'{worker.role.thread_name}',"
      + "'process_id':100,'process_name':'{worker.role.process_name}','is_bound':{worker.is_bound},"
      + "'ran':{worker.ran},'waited':{worker.demand - worker.ran},"
      + "'allowed':'{listed(worker.allowed)}','cpuset':'{listed(worker.cpuset)}'}"
  )
  var fields = "'online':'{listed(@online)}','isolated':'{listed(@isolated)}'"
  if @used is some(used) { fields.add(",'used':{@online_cpus().map(cpu => used[cpu])}") }
  "\{{fields},'threads':[{entries.join(",")}]}".replace("'", `"`)
}

fn Rig.needs(self) -> List<Need> {
  @workers.map(worker => Need {
    demand: worker.demand,
    allowed: model.set_of(worker.allowed & @online),
  })
}

fn Rig.shortfall(self) -> Int { model.shortfall(@needs()) }

fn Rig.position(self, id: Str) -> Size {
  @workers.find_where(worker => "{worker.id}" == id) else panic("no thread has that id")
}

fn Rig.openable(self, worker: Worker) -> Int {
  own = if (worker.allowed & @online) == 0 { worker.allowed } else { worker.allowed & @online }
  is_held = worker.is_bound or @marks.any(mark => worker.has_mark(mark)) or (own & ~@isolated) == 0
  if is_held { 0 } else { @online & ~@isolated & worker.cpuset }
}

fn Rig.widest(self) -> Rig {
  var wider = self
  for edit worker in wider.workers { worker.allowed |= @openable(worker) }
  wider
}

fn number(text: Str) -> Int { text.to_int() else panic("not a number") }

fn between(text: Str, start: Str, end: Str) -> Text {
  (text.cut_text(start).1 else panic("some words are missing")).cut_text(end).0
}

// Reads "0-2,4", with or without words before it.
fn mask_in(phrase: Str) -> Int {
  if phrase == "no processor" { return 0 }
  var mask = 0
  for range in (phrase.words().last() else panic("no list")).split(',') {
    (first, last) = range.cut('-')
    for cpu in number(first)..=number(last else first) { mask |= 1 << cpu }
  }

  mask
}

fn paragraphs(report: Str, opening: Str) -> List<Text> {
  report.split_text("\n\n").filter(part => part.starts_with(opening)).map(part => copy part)
}

// The words in each row of a table, which comes below a sentence and the columns' titles.
fn rows_in(paragraph: Str) -> List<List<Text>> {
  paragraph.lines()[2..].map(line => line.words().map(word => copy word))
}

fn expect_groups(rig: Rig, report: Str) {
  var groups = List<Crowd>(), shortfalls = List<Int>()
  for paragraph in paragraphs(report, "Overloaded") {
    members = rows_in(paragraph).map(row => rig.position(row[0])).sorted()
    mask = mask_in(between(paragraph, "confined to ", "."))
    demand = members.sum(at => Int(rig.workers[at].demand))
    short = demand - capacity(mask)
    expect paragraph.starts_with("Overloaded: {members.size} thread")
    expect paragraph.contains(". Demand {demand}, capacity {capacity(mask)}, short by {short}.\n")
    for row in rows_in(paragraph) {
      worker = rig.workers[rig.position(row[0])]
      [ran, waited, total, allowed] = row.last_items(4) else panic("a column is missing")
      expect number(ran) == worker.ran and mask_in(allowed) == worker.allowed
      expect number(ran) + number(waited) == number(total) and number(total) == worker.demand
    }

    groups.push(Crowd { threads: members, cpus: model.set_of(mask).list() })
    shortfalls.push(short)
  }

  expect groups.sorted_by(group => group.threads[0]) == model.groups(rig.needs())
  expect shortfalls.reversed().is_sorted()
}

// The crowded processors are full, so all the other threads' demand falls on the rest.
fn expect_spare(rig: Rig, report: Str) {
  crowd = model.worst_crowd(rig.needs())
  others = rig.online - crowd.cpus.sum(cpu => 1 << cpu)
  spare = capacity(others)
    - rig.workers.sum(worker => Int(worker.demand))
    + crowd.threads.sum(at => Int(rig.workers[at].demand))
  if spare == 0 {
    expect report.contains("\nNo processor has time to spare.\n")
  } else {
    expect mask_in(between(report, "\nThere is {spare} to spare on ", ".")) == others
  }
}

fn after_commands(rig: Rig, report: Str) -> Rig {
  var changed = rig
  for line in report.lines() {
    if not line.trim().starts_with("taskset") { continue }
    ["taskset", "-pc", list, id] = line.words().list() else panic("not the expected command")
    changed.workers[rig.position(id)].allowed = mask_in(list)
  }

  changed
}

fn expect_relief(rig: Rig, report: Str) {
  changed = after_commands(rig, report)
  left = rig.widest().shortfall()
  expect changed.shortfall() == left
  expect report.contains("No added permission") == (left > 0)
  if left > 0 {
    stuck = model.worst_crowd(rig.widest().needs())
    expect report.contains("the remaining {left}: {stuck.threads.size} thread")
    expect model.set_of(mask_in(between(report, "can't go beyond ", "."))).list() == stuck.cpus
  }

  // Taking the table's permissions away again gives back the machine as it was.
  var undone = copy changed
  for paragraph in paragraphs(report, "Suggested") {
    expect paragraph.contains(if left == 0 { "all the demand fits." } else { "short by {left}." })
    for row in rows_in(paragraph) {
      at = rig.position(row[0])
      added = mask_in(row[row.size - 2])
      expect (added & rig.openable(rig.workers[at]) & ~rig.workers[at].allowed) != 0
      var without = copy changed
      without.workers[at].allowed -= added
      expect without.shortfall() == number(row[row.size - 1]) and without.shortfall() > left
      undone.workers[at].allowed -= added
    }
  }

  expect undone == rig
}

fn expect_uncounted(rig: Rig, report: Str) {
  ending = "\nAnother {rig.uncounted()} was used by work that no listed thread accounts for."
  expect report.cut_text("\n\n").0.ends_with(ending) == (rig.uncounted() >= 100)
  expect report.contains("\nAnother") == (rig.uncounted() >= 100)
}

fn expect_verdict(rig: Rig, result: CommandResult) {
  var expected = List<(Text, Int)>()  // Each line up to its processors, and those.
  if rig.cpus_in_doubt() != 0 {
    expected.push(("No verdict: uncounted work may be crowding", rig.cpus_in_doubt()))
  }

  for worker in rig.workers.sorted_by(worker => worker.id) {
    own = worker.allowed & rig.online
    waited = worker.demand - worker.ran
    if waited >= 100 and model.set_of(own).count() >= 2 and (own & rig.isolated) != 0 {
      expected.push(
        ("No verdict: thread {worker.id} waited {waited}, and Linux won't spread it over", own)
      )
    }
  }

  exit_code = if rig.shortfall() > 0 { 1 } else if expected.is_empty() { 0 } else { 2 }
  expect result.stderr == "" and result.exit_code == exit_code
  expect result.stdout.contains("\nFits") == (exit_code == 0)
  lines = result.stdout.lines().filter(line => line.starts_with("No verdict"))
  printed = lines.map(line => (copy line.cut_text(" processor").0, mask_in(line.trim_suffix("."))))
  expect printed == if exit_code == 2 { expected } else { [] }
}

test "the exit code, the figures and the commands agree with the model" (seed: u64) with scenarios {
  var rng = random.new(seed)
  scenarios.run(
    main.main,
    autostart: false,
    () => for _ in 0..10 {
      rig = random_rig(edit rng)
      options = rig.marks.map(mark => " --fixed {mark}").join("")
      result = run_command("check --from -{options}", input: rig.recording())
      demand = rig.workers.sum(worker => Int(worker.demand))
      expect_verdict(rig, result)
      expect result.stdout.contains("\nDemand is {demand} of {capacity(rig.online)},")
      expect_uncounted(rig, result.stdout)
      expect_groups(rig, result.stdout)
      if rig.shortfall() > 0 { expect_spare(rig, result.stdout) }
      expect_relief(rig, result.stdout)
    },
  )
}

test "a recording is refused just if it allows what a cpuset wouldn't" (seed: u64) with scenarios {
  var rng = random.new(seed), rig = random_rig(edit rng)
  for edit worker in rig.workers { worker.cpuset &= ~(1 << rng.below(10)) }
  beyond = rig.workers.first_where(
    worker => not worker.is_bound and (worker.allowed & rig.online & ~worker.cpuset) != 0
  )
  scenarios.run(main.main, autostart: false, () => {
    result = run_command("check --from -", input: rig.recording())
    if beyond is some(worker) {
      expect result.exit_code == 2 and result.stdout == ""
      expect result.stderr.contains("thread {worker.id} ") and result.stderr.contains("cpuset")
    } else {
      expect_verdict(rig, result)
    }
  })
}
