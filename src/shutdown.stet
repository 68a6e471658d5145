// Tells one connection how far the server's shutdown has gone.
//
// The listener only tells a connection that's marked idle, and does so by canceling it, after which
// it can't send the replies that it owes.
import net { Signal }
import tasks { Notify }

// The server exits within this time.
pub const time_to_exit = 30s

// Work stops sooner, to leave time for the last replies. The slowest sequence or phase can take
// longer than this, depending on the machine, and is then refused.
const time_to_work = 25s

pub shared port Shutdown = Progress { stage, enter }

pub type Stage = not_begun | begun | out_of_time

pub type Progress { reached: Stage }

pub fn new() -> Progress { Progress { reached: :not_begun } }

fn Progress.stage(self) -> Stage { @reached }

fn Progress.enter(edit self, next: Stage) { @reached = next }

// Wakes `changed` at each stage, and returns after the last or when it's canceled.
pub fn watch(changed: Notify) {
  if Signal.wait_for_term() is not :stop { return }
  Shutdown.enter(:begun)
  changed.wake_all()

  if tasks.sleep(time_to_work) is not :woke { return }
  Shutdown.enter(:out_of_time)
  changed.wake_all()
}
