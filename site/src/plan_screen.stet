// Where a leader plans a new walk.
import drafts
import editing { Draft }
import locale
import router
import time { TimeOfDay }
import ../../share/clock { zone_name }
import ../../share/permission { Situation }
import ../../share/plan { Route }
import ../../src/planning { Proposal }
import ../../src/postings
import ./layout { Shell }
import ./planner { Planner }

view PlanScreen() at "/plan" in Shell {
  live posted = await Server.postings.list()
  var today = locale.local_date(Clock.now(), zone: zone_name)
  var draft = Draft<Proposal>.blank().preset((edit new) => {
    if @today?.monday().plus_days(12) is some(next_saturday) { new.plan.date.set(next_saturday) }
    new.plan.start.set(TimeOfDay { hour: 9, minute: 30, second: 0, ms: 0 })
    new.plan.party.set(10)
    new.plan.pace.set(:steady)
    new.plan.route.set(Route { trailhead: :aldby })
  })

  <title>"Plan a walk"</title>
  <hgroup>
    <h1>"Plan a walk"</h1>
    <p>"String stretches together from one trailhead to another, or back to the same one."</p>
  </hgroup>
  <form
    class="planner-form"
    edits={edit @draft}
    key={1}
    on.submit={
      id = await Server.planning.propose(form)
      form.reset()
      router.push("/walks/{id}")
    }
  >
    <drafts.Autosave name="new walk"/>
    <Planner draft={edit @draft} situation={Situation { postings: @posted }}>
      <button class="primary">"Ask the landholders"</button>
    </Planner>
  </form>
}
