// Refines a connection's groups on a helper thread, so that its samples are answered meanwhile.
//
// It takes one group at a time, and no other until that one's reply is collected. So replies can't
// pile up for a client that isn't reading them.
import cores
import tasks { Notify }
import ./group { Group }
import ./protocol { Reply }

pub shared port Refiner = Slot { changed, is_free, assign, begin, finish, has_reply, collect }

type Job = free | assigned(Group) | working | finished(Reply)

pub type Slot { job: Job, notify: Notify }

pub fn new() -> Slot { Slot { job: :free, notify: Notify.new() } }

// It's woken when a group is assigned, and when its reply is ready.
fn Slot.changed(self) -> Notify { @notify }

fn Slot.is_free(self) -> Bool { @job is :free }

// Only call this when the slot is free.
fn Slot.assign(edit self, take complete: Group) {
  @job = :assigned(complete)
  @notify.wake_all()
}

fn Slot.begin(edit self) -> Group? {
  :assigned(complete) = copy @job else return none
  @job = :working
  complete
}

fn Slot.finish(edit self, take reply: Reply) {
  @job = :finished(reply)
  @notify.wake_all()
}

fn Slot.has_reply(self) -> Bool { @job is :finished(_) }

fn Slot.collect(edit self) -> Reply? {
  :finished(reply) = copy @job else return none
  @job = :free
  reply
}

// Refines each group that's assigned, until it's canceled. One that's cut short is refused.
pub fn work() {
  while Refiner.changed().wait_for_item(() => Refiner.begin()) is :ok(complete) {
    Refiner.finish(cores.compute(() => complete.refine()) else out_of_time(complete))
  }
}

// Refuses each group that's assigned, until it's canceled.
pub fn refuse_the_rest() {
  while Refiner.changed().wait_for_item(() => Refiner.begin()) is :ok(complete) {
    Refiner.finish(out_of_time(complete))
  }
}

fn out_of_time(complete: Group) -> Reply {
  protocol.refuse(complete.id, :shutting_down, "the server had no time left to refine this")
}
