// The job that keeps each beach's mean up to date while no samples arrive.
import server/http
import server/jobs
import server/saved_state { Tx }
import ./judging
import ./state { database, State }

pub fn add_job(edit router: http.Router<Text>) {
  router.background(() => {
    jobs.when_due(database, state => state.beaches.times(it => it.window_moves), move_window)
  })
}

// Windows move all day, so only a move that raises an advisory may use a full store's reserve. The
// job tries any other again.
fn move_window(edit state: State, edit tx: Tx, id: Str) {
  var beach = state.beaches.get(id) else panic("a row that's due is there")
  had_advisory = beach.water.advisory is not none
  judging.after_aging(edit beach, state, id, tx.now)
  state.beaches.put(id, beach)
  if beach.water.advisory is not none and not had_advisory { tx.allow_when_full() }
}
