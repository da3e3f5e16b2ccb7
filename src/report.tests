// These tests run the real main on small random machines, and judge it by what it prints alone. The
// rules are worked out again here, on bit masks, without the program's code.
import random
import server/scenarios { CommandResult, run_command }
import ./allocation { Crowd, Need }
import ./main
import ./model

// A thread's name and its process's name, and all of `all_marks` that cover it.
table Role | thread_name: Str  | process_name: Str | marks: Str {
  receiver | "can-rx"          | "sensord"         | "can-rx can-* sensord"
  sender   | "can-tx"          | "gateway"         | "can-* gate*"
  gauge    | "strain-gauge-re" | "sensord"         | "strain-gauge-reader strain-gauge-read* sensord"
  scanner  | "scan-rx"         | "logger"          | ""
  forger   | `\n  taskset 1`   | `\n\nFits`        | ""
  impostor | "taskset -pc 0 1" | "taskset -pc 0 2" | ""
}

const all_marks: List<Text> = [
  "can-rx", "can-*", "sensord", "gate*", "strain-gauge-reader", "strain-gauge-read*", "2",
]

data Worker {
  id: Int,
  role: Role,
  demand: allocation.Load,
  ran: Int,
  allowed: Int,
  cpuset: Int,
  is_bound: Bool,
  process_id: Int = 100,
}

// `used` has a number for each of the five processors, whether or not it's online.
data Rig {
  online: Int,
  isolated: Int,
  used: List<Int>?,
  workers: List<Worker>,
  marks: List<Text>,
  overran: Bool = false,
}

fn Worker.has_mark(self, mark: Str) -> Bool { mark == "{@id}" or @role.marks.words().has(mark) }

fn random_rig(edit rng: random.Rng) -> Rig {
  var workers = List<Worker>()
  for id in 1..=rng.below(10) {
    allowed = (1 << rng.below(5)) | (rng.below(32) & rng.below(32) & rng.below(32))
    demand = model.Busyness.all[rng.below(model.Busyness.all.size)].demand
    workers.push(Worker {
      id,
      role: Role.all[rng.below(Role.all.size)],
      demand,
      ran: [demand / 3, demand, max(demand - 99, 0), max(demand - 100, 0)][rng.below(4)],
      allowed,
      cpuset: if rng.below(3) == 0 { allowed | rng.below(32) } else { 31 },
      is_bound: rng.below(8) == 0,
    })
  }

  rng.shuffle(edit workers)
  marks =
    all_marks.filter(mark => workers.any(worker => worker.has_mark(mark)) and rng.below(5) == 0)
  online: Int = 31 & ~(1 << rng.below(10))
  isolated = rng.below(32) & rng.below(32) & rng.below(32)
  var rig = Rig { online, isolated, used: none, workers, marks }
  if rng.below(4) > 0 { rig.used = random_use(rig, edit rng) }
  rig.overran = rng.below(6) == 0
  rig
}

// These often meet a threshold exactly, or miss it by one.
fn random_use(rig: Rig, edit rng: random.Rng) -> List<Int> {
  var used = List<Int>()
  for cpu in 0..model.cpu_count {
    own = rig.pinned_work(cpu)
    used.push(min([0, own, own + 99, own + 100, 899, 900, 1000][rng.below(7)], 1000))
  }

  if rng.below(2) == 0 {
    excess = Rig { ..rig, used }.uncounted() - 99 - rng.below(2)
    edit one = used[rng.below(model.cpu_count)]
    one = (one - excess).clamp(0, 1000)
  }

  used
}

fn Rig.online_cpus(self) -> List<Size> { model.set_of(@online).list() }

fn Rig.pinned_work(self, cpu: Int) -> Int {
  @workers.filter(worker => (worker.allowed & @online & ~(1 << cpu)) == 0).sum(worker => worker.ran)
}

fn Rig.uncounted(self) -> Int {
  used = @used else return 0
  @online_cpus().sum(cpu => used[cpu]) - @workers.sum(worker => worker.ran)
}

fn Rig.cpus_in_doubt(self) -> Int {
  used = @used else return 0
  if @uncounted() < 100 { return 0 }
  @online_cpus()
    .filter(cpu => used[cpu] >= 900 and used[cpu] - @pinned_work(cpu) >= 100)
    .sum(cpu => 1 << cpu)
}

fn listed(mask: Int) -> Text { model.set_of(mask).list().map(cpu => "{cpu}").join(",") }

fn capacity(mask: Int) -> Int { 1000 * model.set_of(mask).count() }

fn Rig.recording(self) -> Text {
  entries = @workers.map(
    worker => "\{'id':{worker.id},'name':'{worker.role.thread_name}',"
      + "'process_id':{worker.process_id},'process_name':'{worker.role.process_name}',"
      + "'is_bound':{worker.is_bound},"
      + "'ran':{worker.ran},'waited':{worker.demand - worker.ran},"
      + "'allowed':'{listed(worker.allowed)}','cpuset':'{listed(worker.cpuset)}'}"
  )
  var fields = "'online':'{listed(@online)}','isolated':'{listed(@isolated)}'"
  if @used is some(used) { fields.add(",'used':{@online_cpus().map(cpu => used[cpu])}") }
  if @overran { fields.add(",'overran':true") }
  "\{{fields},'threads':[{entries.join(",")}]}".replace("'", `"`)
}

fn Rig.needs(self) -> List<Need> {
  @workers.map(worker => Need {
    demand: worker.demand,
    allowed: model.set_of(worker.allowed & @online),
  })
}

fn Rig.shortfall(self) -> Int { model.shortfall(@needs()) }

fn Rig.position(self, id: Str) -> Size {
  @workers.find_where(worker => "{worker.id}" == id) else panic("no thread has that id")
}

fn Rig.is_held(self, worker: Worker) -> Bool {
  own = if (worker.allowed & @online) == 0 { worker.allowed } else { worker.allowed & @online }
  worker.is_bound or @marks.any(mark => worker.has_mark(mark)) or (own & ~@isolated) == 0
}

fn Rig.openable(self, worker: Worker) -> Int {
  if @is_held(worker) { 0 } else { @online & ~@isolated & worker.cpuset }
}

fn Rig.widest(self) -> Rig {
  var wider = self
  for edit worker in wider.workers { worker.allowed |= @openable(worker) }
  wider
}

fn number(text: Str) -> Int { text.to_int() else panic("not a number") }

fn between(text: Str, start: Str, end: Str) -> Text {
  (text.cut_text(start).1 else panic("some words are missing")).cut_text(end).0
}

// Reads "0-2,4", with or without words before it.
fn mask_in(phrase: Str) -> Int {
  if phrase == "no processor" { return 0 }
  var mask = 0
  for range in (phrase.words().last() else panic("no list")).split(',') {
    (first, last) = range.cut('-')
    for cpu in number(first)..=number(last else first) { mask |= 1 << cpu }
  }

  mask
}

fn paragraphs(report: Str, opening: Str) -> List<Text> {
  report.split_text("\n\n").filter(part => part.starts_with(opening)).map(part => copy part)
}

// The words in each row of a table, which comes below a sentence and the columns' titles.
fn rows_in(paragraph: Str) -> List<List<Text>> {
  paragraph.lines()[2..].map(line => line.words().map(word => copy word))
}

fn expect_groups(rig: Rig, report: Str) {
  var groups = List<Crowd>(), shortfalls = List<Int>()
  for paragraph in paragraphs(report, "Overloaded") {
    members = rows_in(paragraph).map(row => rig.position(row[0])).sorted()
    mask = mask_in(between(paragraph, "confined to ", "."))
    demand = members.sum(at => Int(rig.workers[at].demand))
    short = demand - capacity(mask)
    expect paragraph.starts_with("Overloaded: {members.size} thread")
    expect paragraph.contains(". Demand {demand}, capacity {capacity(mask)}, short by {short}.\n")
    for row in rows_in(paragraph) {
      worker = rig.workers[rig.position(row[0])]
      [ran, waited, total, allowed] = row.last_items(4) else panic("a column is missing")
      expect number(ran) == worker.ran and mask_in(allowed) == worker.allowed
      expect number(ran) + number(waited) == number(total) and number(total) == worker.demand
    }

    groups.push(Crowd { threads: members, cpus: model.set_of(mask).list() })
    shortfalls.push(short)
  }

  expect groups.sorted_by(group => group.threads[0]) == model.groups(rig.needs())
  expect shortfalls.reversed().is_sorted()
}

// The crowded processors are full, so all the other threads' demand falls on the rest.
fn expect_spare(rig: Rig, report: Str) {
  crowd = model.worst_crowd(rig.needs())
  others = rig.online - crowd.cpus.sum(cpu => 1 << cpu)
  spare = capacity(others)
    - rig.workers.sum(worker => Int(worker.demand))
    + crowd.threads.sum(at => Int(rig.workers[at].demand))
  if spare == 0 {
    expect report.contains("\nNo processor has time to spare.\n")
  } else {
    expect mask_in(between(report, "\nThere is {spare} to spare on ", ".")) == others
  }
}

fn after_commands(rig: Rig, report: Str) -> Rig {
  var changed = rig
  for line in report.lines() {
    if not line.trim().starts_with("taskset") { continue }
    ["taskset", "-pc", list, id] = line.words().list() else panic("not the expected command")
    changed.workers[rig.position(id)].allowed = mask_in(list)
  }

  changed
}

fn expect_relief(rig: Rig, report: Str) {
  changed = after_commands(rig, report)
  left = rig.widest().shortfall()
  expect changed.shortfall() == left
  expect report.contains("No added permission") == (left > 0)
  if left > 0 {
    stuck = model.worst_crowd(rig.widest().needs())
    expect report.contains("the remaining {left}: {stuck.threads.size} thread")
    expect model.set_of(mask_in(between(report, "can't go beyond ", "."))).list() == stuck.cpus
  }

  // Taking the table's permissions away again gives back the machine as it was.
  var undone = copy changed
  for paragraph in paragraphs(report, "Suggested") {
    expect paragraph.contains(if left == 0 { "all the demand fits." } else { "short by {left}." })
    for row in rows_in(paragraph) {
      at = rig.position(row[0])
      added = mask_in(row[row.size - 2])
      expect (added & rig.openable(rig.workers[at]) & ~rig.workers[at].allowed) != 0
      var without = copy changed
      without.workers[at].allowed -= added
      expect without.shortfall() == number(row[row.size - 1]) and without.shortfall() > left
      undone.workers[at].allowed -= added
    }
  }

  expect undone == rig
}

fn expect_uncounted(rig: Rig, report: Str) {
  ending = "\nAnother {rig.uncounted()} was used by work that no listed thread accounts for."
  expect report.cut_text("\n\n").0.ends_with(ending) == (rig.uncounted() >= 100)
  expect report.contains("\nAnother") == (rig.uncounted() >= 100)
}

// Each "No verdict" line up to its processors, and those, if it has any.
fn doubts_in(report: Str) -> List<(Text, Int)> {
  lines = report.lines().filter(line => line.starts_with("No verdict"))
  lines.map(line => {
    (words, processors) = line.cut_text(" processor")
    (copy words, if processors is none { 0 } else { mask_in(line.trim_suffix(".")) })
  })
}

fn doubts_of(rig: Rig) -> List<(Text, Int)> {
  var expected = List<(Text, Int)>()
  if rig.overran {
    expected.push(("No verdict: the window ran long, and may hide a burst.", 0))
  }

  if rig.cpus_in_doubt() != 0 {
    expected.push(("No verdict: uncounted work may be crowding", rig.cpus_in_doubt()))
  }

  for worker in rig.workers.sorted_by(worker => worker.id) {
    own = worker.allowed & rig.online
    waited = worker.demand - worker.ran
    if waited >= 100 and model.set_of(own).count() >= 2 and (own & rig.isolated) != 0 {
      expected.push(
        ("No verdict: thread {worker.id} waited {waited}, and Linux won't spread it over", own)
      )
    }
  }

  expected
}

fn Rig.exit_code(self) -> u8 {
  if @shortfall() > 0 { 1 } else if doubts_of(self).is_empty() { 0 } else { 2 }
}

fn expect_verdict(rig: Rig, result: CommandResult) {
  exit_code = rig.exit_code()
  expect result.stderr == "" and result.exit_code == exit_code
  expect result.stdout.contains("\nFits") == (exit_code == 0)
  expect doubts_in(result.stdout) == if exit_code == 2 { doubts_of(rig) } else { [] }
}

test "the exit code, the figures and the commands agree with the model" (seed: u64) with scenarios {
  var rng = random.new(seed)
  scenarios.run(
    main.main,
    autostart: false,
    () => for _ in 0..10 {
      rig = random_rig(edit rng)
      options = rig.marks.map(mark => " --fixed {mark}").join("")
      result = run_command("check --from -{options}", input: rig.recording())
      demand = rig.workers.sum(worker => Int(worker.demand))
      expect_verdict(rig, result)
      expect result.stdout.contains("\nDemand is {demand} of {capacity(rig.online)},")
      expect_uncounted(rig, result.stdout)
      expect_groups(rig, result.stdout)
      if rig.shortfall() > 0 { expect_spare(rig, result.stdout) }
      expect_relief(rig, result.stdout)
    },
  )
}

test "a recording is refused just if it allows what a cpuset wouldn't" (seed: u64) with scenarios {
  var rng = random.new(seed), rig = random_rig(edit rng)
  for edit worker in rig.workers { worker.cpuset &= ~(1 << rng.below(10)) }
  beyond = rig.workers.first_where(
    worker => not worker.is_bound and (worker.allowed & rig.online & ~worker.cpuset) != 0
  )
  scenarios.run(main.main, autostart: false, () => {
    result = run_command("check --from -", input: rig.recording())
    if beyond is some(worker) {
      expect result.exit_code == 2 and result.stdout == ""
      expect result.stderr.contains("thread {worker.id} ") and result.stderr.contains("cpuset")
    } else {
      expect_verdict(rig, result)
    }
  })
}

// Another window of the same machine. Most threads only change their demand, and some not even
// that.
fn varied(rig: Rig, edit rng: random.Rng) -> Rig {
  var other = rig
  other.workers.retain(_ => rng.below(10) > 0)
  for edit worker in other.workers {
    if rng.below(3) > 0 {
      worker.demand = model.Busyness.all[rng.below(model.Busyness.all.size)].demand
      worker.ran = [worker.demand / 3, worker.demand][rng.below(2)]
    }

    match rng.below(50) {
      0 => worker.allowed |= worker.cpuset & (1 << rng.below(5))
      1 => worker.cpuset = worker.allowed | rng.below(32)
      2 => worker.is_bound = not worker.is_bound
      3 => worker.process_id = 101
      4..=7 => worker.role = Role.all[rng.below(Role.all.size)]
      else => {}
    }
  }

  rng.shuffle(edit other.workers)
  other.used = if rng.below(4) == 0 { random_use(other, edit rng) } else { none }
  other.overran = rng.below(6) == 0
  other
}

// Returns the windows and the marks. Each window's own `marks` are the ids that those cover in any.
fn random_series(edit rng: random.Rng) -> (List<Rig>, List<Text>) {
  base = random_rig(edit rng)
  var rigs = List<Rig>()
  for _ in 0..2 + rng.below(4) { rigs.push(varied(base, edit rng)) }
  everyone = rigs.flat_map(rig => rig.workers)
  marks = base.marks.filter(mark => everyone.any(worker => worker.has_mark(mark)))
  fixed = everyone.filter(worker => marks.any(mark => worker.has_mark(mark)))
  for edit rig in rigs { rig.marks = fixed.map(worker => "{worker.id}") }
  (rigs, marks)
}

fn sightings(rigs: [Rig], id: Int) -> List<Worker> {
  rigs.flat_map(rig => rig.workers.filter(worker => worker.id == id))
}

// Why the series as a whole holds the thread back, if it does.
fn unsteadiness(rigs: [Rig], id: Int) -> Text? {
  if sightings(rigs.last_items(1), id).is_empty() { return "is gone by the last window." }
  forms = sightings(rigs, id).map(one => (one.process_id, one.allowed, one.cpuset, one.is_bound))
  if Set.of(forms).size > 1 { "is not the same in every window." } else { none }
}

fn widest_in(rigs: [Rig], rig: Rig) -> Rig {
  var wider = rig
  for edit worker in wider.workers {
    if unsteadiness(rigs, worker.id) is none { worker.allowed |= rig.openable(worker) }
  }

  wider
}

// Each permission is a thread's id and a mask.
fn Rig.given(self, permissions: [(Int, Int)]) -> Rig {
  var wider = self
  for edit worker in wider.workers {
    for (id, mask) in permissions {
      if id == worker.id { worker.allowed |= mask }
    }
  }

  wider
}

// The heading for the earliest window with the highest score, among those that score at all.
fn expect_heading(paragraph: Str, scores: [Int]) -> Size {
  shown = scores.find(scores.max() else 0) else panic("no window")
  var others = 0
  for at, score in scores {
    if score > 0 and at != shown { others |= 1 << (at + 1) }
  }

  line = paragraph.lines()[0]
  if others == 0 {
    expect line == "Window {shown + 1}:"
  } else {
    expect mask_in(between(line, "Window {shown + 1} (also ", "):")) == others
  }

  shown
}

fn headed(report: Str, opening: Str) -> List<Text> {
  paragraphs(report, "Window").filter(paragraph => paragraph.lines()[1].starts_with(opening))
}

fn Rig.short_by(self, group: Crowd) -> Int {
  group.threads.sum(at => Int(@workers[at].demand)) - 1000 * group.cpus.size
}

fn expect_bursts(rigs: [Rig], report: Str) {
  groups = rigs.map(rig => model.groups(rig.needs()))
  var unshown = Set.of(groups.flat_map(own => own.map(group => group.cpus)))
  var order = List<(Int, Int, Int)>()
  for paragraph in headed(report, "Overloaded") {
    confined = model.set_of(mask_in(between(paragraph, "confined to ", "."))).list()
    expect unshown.swap_remove(confined)
    alike = groups.map(own => own.filter(group => group.cpus == confined))
    scores =
      List.filled_by(rigs.size, at => alike[at].map(one => rigs[at].short_by(one)).max() else 0)
    shown = expect_heading(paragraph, scores)
    rows = rows_in(paragraph.cut('\n').1 else "")
    members = rows.map(row => rigs[shown].position(row[0])).sorted()
    group = Crowd { threads: members, cpus: confined }
    expect alike[shown].has(group) and rigs[shown].short_by(group) == scores[shown]
    expect paragraph.contains(", short by {scores[shown]}.\n")
    order.push((-scores[shown], shown, confined.first() else -1))
  }

  expect unshown.is_empty() and order.is_sorted() and not report.contains("to spare")
}

fn expect_one_plan(rigs: [Rig], solved_in: Str, report: Str) {
  last = rigs[rigs.size - 1]
  rows = paragraphs(report, "Suggested").flat_map(paragraph => rows_in(paragraph))
  permissions = rows.map(row => (number(row[0]), mask_in(row[row.size - 3])))
  left = rigs.map(rig => widest_in(rigs, rig).shortfall())
  expect rigs.map(rig => rig.given(permissions).shortfall()) == left
  expect permissions.map(((id, mask)) => (last.position("{id}"), mask)).is_sorted()
  expect after_commands(last, report) == last.given(permissions)
  expect report.count("\n  taskset") == Set.of(permissions.map(((id, _)) => id)).size
  for skipped, (id, mask) in permissions {
    for rig in rigs {
      expect widest_in(rigs, rig).given([(id, mask)]) == widest_in(rigs, rig)
    }

    others = permissions.filter(other => other != (id, mask))
    rises = List.filled_by(rigs.size, at => rigs[at].given(others).shortfall() - left[at])
    most = rises.max() else 0
    at = rises.find(most) else panic("no window")
    expect most > 0 and rows[skipped].last_items(2) == ["{left[at] + most}", "{at + 1}"]

    worst = left.max() else 0
    outcome = if worst == 0 { "all the demand fits" } else { "it is still short by {worst}" }
    expect report.contains("Solved again in {solved_in} with all of these, {outcome}.\n")
  }

  remainders = headed(report, "No added permission")
  expect remainders.size == if left.sum() > 0 { 1 } else { 0 }
  for paragraph in remainders {
    at = expect_heading(paragraph, left)
    stuck = model.worst_crowd(widest_in(rigs, rigs[at]).needs())
    expect paragraph.contains("the remaining {left[at]}: {stuck.threads.size} thread")
    for member in stuck.threads {
      worker = rigs[at].workers[member]
      if unsteadiness(rigs, worker.id) is some(reason) {
        expect paragraph.contains("({worker.id}) {reason}") == not rigs[at].is_held(worker)
      }
    }
  }
}

// Bit n of `picked` is for window n. A window that isn't picked is as if nothing ran in it, except
// that it isn't counted. It still shows which threads there were, and how they were set up.
fn expect_series(recorded: [Rig], picked: Int, result: CommandResult) {
  numbers = model.set_of(picked).list()
  var rigs = copy recorded
  for at, edit rig in rigs {
    if numbers.has(at + 1) { continue }
    rig.used = none
    rig.overran = false
    for edit worker in rig.workers { worker = Worker { ..worker, demand: 0, ran: 0 } }
  }

  codes = rigs.map(rig => rig.exit_code())
  [fitting, overloaded, doubted] = [0, 1, 2].map(
    code => numbers.count(one => codes[one - 1] == code)
  ) else panic("there are three")
  exit_code = if overloaded > 0 { 1 } else if doubted > 0 { 2 } else { 0 }
  expect result.stderr == "" and result.exit_code == exit_code
  is_whole = numbers.size == rigs.size
  if is_whole {
    expect result.stdout.starts_with("{rigs.size} windows on processors ")
  } else {
    expect result.stdout.starts_with("{numbers.size} of {rigs.size} windows (")
    expect mask_in(between(result.stdout, "(", ") on processors ")) == picked
  }

  expect result.stdout.contains(
    ": {overloaded} overloaded, {doubted} in doubt, {fitting} fitting.\n\n"
  )
  expect result.stdout.contains("\nFits") == (exit_code == 0)
  if exit_code == 2 {
    at = expect_heading(headed(result.stdout, "No verdict")[0], codes.map(code => Int(code)))
    expect doubts_in(result.stdout) == doubts_of(rigs[at])
  } else {
    expect doubts_in(result.stdout).is_empty()
  }

  expect_bursts(rigs, result.stdout)
  expect_one_plan(
    rigs,
    if is_whole { "every window" } else { "every picked window" },
    result.stdout,
  )
}

fn check_series(rigs: [Rig], marks: [Text], picked: Int? = none) -> CommandResult {
  var options = marks.map(mark => " --fixed {mark}").join("")
  if picked is some(mask) { options.add(" --pick {listed(mask)}") }
  run_command("check --from -{options}", input: rigs.map(rig => rig.recording()).join(""))
}

fn every_window(rigs: [Rig]) -> Int { (2 << rigs.size) - 2 }

fn random_pick(rigs: [Rig], edit rng: random.Rng) -> Int {
  2 * (1 + rng.below((1 << rigs.size) - 1))
}

test "the report on a series agrees with the model" (seed: u64) with scenarios {
  var rng = random.new(seed)
  scenarios.run(
    main.main,
    autostart: false,
    () => for _ in 0..5 {
      (rigs, marks) = random_series(edit rng)
      expect_series(rigs, every_window(rigs), check_series(rigs, marks))
    },
  )
}

test "the report on picked windows agrees with the model" (seed: u64) with scenarios {
  var rng = random.new(seed)
  scenarios.run(
    main.main,
    autostart: false,
    () => for _ in 0..5 {
      (rigs, marks) = random_series(edit rng)
      picked = random_pick(rigs, edit rng)
      expect_series(rigs, picked, check_series(rigs, marks, picked))
    },
  )
}

// The exit code, and all that's printed except the plan and what it leaves.
fn judgement(result: CommandResult) -> (Int, List<Text>) {
  parts = result.stdout.split_text("\n\n").filter(
    part => not part.starts_with("Suggested")
      and not part.starts_with("To add them")
      and not part.contains("\nNo added permission")
  )
  (result.exit_code, parts.map(part => copy part.trim()))
}

test "whatever the other windows hold, the counts, groups and verdict are the same" (seed: u64)
    with scenarios {
  var rng = random.new(seed)
  (rigs, _) = random_series(edit rng)
  picked = random_pick(rigs, edit rng)
  var others = copy rigs
  for at, edit rig in others {
    if model.set_of(picked).has(at + 1) { continue }
    rig = Rig { ..random_rig(edit rng), online: rig.online, isolated: rig.isolated }
  }

  scenarios.run(main.main, autostart: false, () => {
    expect judgement(check_series(others, [], picked)) == judgement(check_series(rigs, [], picked))
    expect check_series(rigs, [], every_window(rigs)) == check_series(rigs, [])
  })
}

// Deals the recordings out in order among one or more files, of which one may be standard input.
// Returns the file that each is in.
fn deal(count: Int, edit rng: random.Rng) -> List<Text> {
  piped = rng.below(5)
  var names = List<Text>(), file = 0
  for _ in 0..count {
    names.push(if file == piped { "-" } else { "{9 - file}.json" })
    file += min(rng.below(3), 1)
  }

  names
}

fn check_dealt(recordings: [Text], names: [Text], options: Str) -> CommandResult {
  var files = Map<Text, Text>(), command = "check{options}"
  for at, name in names { files.get_or_insert(name, "").add(recordings[at]) }
  for name, contents in files {
    if name != "-" { scenarios.write_file(name, contents) }
    command.add(" --from {name}")
  }

  run_command(command, input: files.get("-") else "")
}

test "however windows are dealt among files, every one is judged or refused" (seed: u64)
    with scenarios {
  var rng = random.new(seed)
  (rigs, marks) = random_series(edit rng)
  picked = random_pick(rigs, edit rng)
  options = marks.map(mark => " --fixed {mark}").join("") + " --pick {listed(picked)}"
  names = deal(rigs.size, edit rng)
  var recordings = rigs.map(rig => rig.recording())
  scenarios.run(main.main, autostart: false, () => {
    expect_series(rigs, picked, check_dealt(recordings, names, options))

    bad = rng.below(rigs.size)
    recordings[bad] = match rng.below(3) {
      0 if bad > 0 => Rig { ..rigs[bad], isolated: rigs[bad].isolated ^ 1 }.recording()
      1 if names.count(name => name == names[bad]) == 1 => "\n"
      else => copy recordings[bad].trim_suffix("}")
    }

    result = check_dealt(recordings, names, options)
    expect result.exit_code == 2 and result.stdout == ""
    expect result.stderr.starts_with("too-many: {names[bad]}: ")
    expect result.stderr.contains(": window {bad + 1}: ") == (bad > 0)
  })
}
