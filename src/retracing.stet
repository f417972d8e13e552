// The background jobs that trace each case again once marking.stet has marked it.
import server/http
import server/jobs
import ./casework
import ./state { database }

pub fn add_jobs(edit router: http.Router<Text>) {
  router.background(() => {
    jobs.when_due(database, state => state.stale.times(it => it.since), casework.retrace)
  })

  router.background(() => {
    jobs.when_due(database, state => state.stale_links.times(it => it.since), casework.retrace)
  })
}
