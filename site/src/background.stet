// Makes a fresh yard without holding up the page.
import worker
import ./fresh { Fresh }
import ./maker
import ./yard_plan { YardPlan }

// The page makes the yard itself if there's no worker to be had.
pub fn make(wanted: Fresh) -> YardPlan {
  if await has_worker() and await worker.run(() => maker.make(wanted)) is some(made) { return made }
  await maker.make_with_pauses(wanted, () => await sleep(1ms))
}

// A new worker needs its script, and the request for that may fail or hang. An empty job tells that
// from a yard that's slow to make, and leaves its worker idle for the next.
fn has_worker() -> Bool {
  await race(
    () => await worker.run(() => true) else false,
    () => {
      await sleep(500ms)
      false
    },
  )
}
