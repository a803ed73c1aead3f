// Carries word of a bad copy from a download, which can't save anything, to the catalog. An alarm
// only changes what's read first, so it does no harm if a crash loses one.
import tasks
import server/rules
import ./state { database }

const raised = tasks.Notify.new()

pub type Pending { mirrors: Set<Text> = Set() }

pub fn Pending.new() -> Pending { Pending {} }

pub fn Pending.raise(edit self, mirror: Str) {
  @mirrors.add(mirror)
  raised.wake_all()
}

pub fn Pending.is_empty(self) -> Bool { @mirrors.is_empty() }

pub fn Pending.take_all(edit self) -> List<Text> { replace(edit @mirrors, Set()).keys() }

pub locked port Alarms = Pending { raise, is_empty, take_all }

pub fn run() {
  while tasks.may_wait() and raised.wait_until(forever, () => not Alarms.is_empty()) {
    mirrors = Alarms.take_all()
    database.change(rules.no_caller(), (state, tx) => {
      for mirror in mirrors { state.patrol.suspect(mirror, tx.now) }
    })
  }
}
