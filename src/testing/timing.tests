// Letting time pass in a scene, and making calls at the same moment.
import tasks
import server/scenarios { Reply, kill, set_disk_fault, start, wait }

// Sessions end meanwhile, so people have to sign in again.
pub fn let_a_month_pass() {
  kill()
  wait(24h * 31)
  start([])
}

// Makes two calls at once. `simulate` tries only about a dozen orders of a whole server's tasks, so
// it's run for each head start, and again with a disk that leaves the first change unsynced.
pub fn race(send: concurrent fn(Int) -> Reply) -> List<Reply> {
  lead = each(-4..=4)
  starts = [max(0, -lead), max(0, lead)]
  if each(false, true) { set_disk_fault(:slow(20ms)) }
  simulate(only: [], () => tasks.map_index(2, i => {
    wait(1ms * starts[i])
    send(i)
  }))
}
