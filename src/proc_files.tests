// The files of /proc as Linux writes them, for both of the simulators.

// These three are in a thread's folder.
pub fn stat(id: Int, name: Str, state: Str, started: Int, flags: Int = 0) -> Text {
  "{id} ({name}) {state} 1 1 1 0 -1 {flags} 0 0 0 0 0 0 0 0 20 0 1 0 {started} 0 0\n"
}

pub fn status(state: Str, allowed: Str, sleeps: Int) -> Text {
  "State:\t{state}\nCpus_allowed_list:\t{allowed}\nvoluntary_ctxt_switches:\t{sleeps}\n"
}

pub fn schedstat(ran_ns: Int, waited_ns: Int) -> Text { "{ran_ns} {waited_ns} 1\n" }

// /proc/stat, once each of these processors has been idle for so many more ticks of 10 ms.
pub fn stat_after(idle_ticks: [Int], processors: [Int] = [0, 1, 2, 3]) -> Text {
  var stat = "cpu  40 0 40 28000 1200 0 0 0 0 0\n"
  for at, cpu in processors {
    stat.add("cpu{cpu} 10 0 10 {7000 + idle_ticks[at]} 300 0 0 0 0 0\n")
  }

  stat + "ctxt 262706\n"
}
