// The commands that carry out a plan.
import bitset { BitSet }
import ./cpus { Cpus }
import ./machine { Id, Thread }
import ./ranges
import ./relief { Grant }

// Replaces all the processors of the thread with this id.
pub data Command { id: Id, allowed: Cpus }

// The command gives the thread what it had and what it's granted, and nothing else.
pub spec fn is_command_for(command: Command, thread: Thread, grants: [Grant]) -> Bool {
  command.id == thread.id and every cpu: Size {
    command.allowed.set.has(cpu)
      == (thread.allowed.set.has(cpu) or grants.has(Grant { id: thread.id, cpu }))
  }
}

pub spec fn is_widened(thread: Thread, grants: [Grant]) -> Bool {
  any grant in grants { grant.id == thread.id }
}

// Every thread that's granted something has one command, in their order, and there are no others.
pub spec fn carry_out(commands: [Command], threads: [Thread], grants: [Grant]) -> Bool {
  widened = threads.filter(thread => is_widened(thread, grants))
  commands.size == widened.size
    and every at, command in commands { is_command_for(command, widened[at], grants) }
}

// taskset replaces a thread's whole set, so each thread gets one command, with all it had before.
pub fn commands_for(threads: [Thread], grants: [Grant]) -> List<Command> {
  claim carry_out(result, threads, grants)

  own = cpus_by_id(grants)
  threads.filter(thread => own.has(thread.id)).map(thread => widen(thread, own[thread.id]))
}

fn cpus_by_id(grants: [Grant]) -> Map<Id, BitSet> {
  claim every id: Id {
    result.has(id) == any grant in grants { grant.id == id }
  }

  claim every id, added in result {
    every cpu: Size { added.has(cpu) == grants.has(Grant { id, cpu }) }
  }

  var own = Map<Id, BitSet>()
  for grant in grants { own.get_or_insert(grant.id, BitSet.new()).add(grant.cpu) }
  own
}

fn widen(thread: Thread, added: BitSet) -> Command {
  var allowed = copy thread.allowed
  allowed.set.add_all(added)
  Command { id: thread.id, allowed }
}

// Without -a, taskset changes just this thread, and not the others in its process.
pub fn Command.text(self) -> Text {
  claim result.strip_prefix("taskset -pc ") is some(arguments)
    and arguments.strip_suffix(" {@id}") is some(list)
    and every cpu: Size { ranges.names(list, cpu) == @allowed.set.has(cpu) }

  "taskset -pc {@allowed} {@id}"
}
