// Runs the work on one script so that, if it's stopped, the other scripts aren't lost with it.
import tasks
import ./outcomes { Mishap, Notice }

// Does some work on one script. If the script has to be kept, this fails with its notice, which is
// either the work's own or the one that `notice_of` gives for a mishap.
pub fn attempt<R: Copy + Owned>(
  work: concurrent fn() -> R fails Notice | Mishap,
  notice_of: fn(Mishap) -> Notice,
) -> R fails Notice {
  in_own_task(work) catch e {
    fail match e {
      Notice(notice) => notice
      Mishap(mishap) => notice_of(mishap)
      // No call but the old module's can panic.
      tasks.StopReport(stop) =>
        notice_of(if stop.reason is :memory { :out_of_memory } else { :old_module_crashed })
    }
  }
}

// A script's blocks can take far more memory than its steps, and if Python dies, the call panics.
// Either one stops only this task, and the next call starts a new Python if it has to. Claims name
// this function, since they can't name `tasks.isolated`.
fn in_own_task<R: Copy + Owned>(work: concurrent fn() -> R fails Notice | Mishap) -> R {
  tasks.isolated(work)
}

pub spec fn was_stopped(mishap: Mishap) -> Bool {
  if mishap is :out_of_memory {
    in_own_task failed tasks.StopReport { reason: :memory, .. }
  } else {
    mishap is :old_module_crashed and in_own_task failed tasks.StopReport { .. }
  }
}
