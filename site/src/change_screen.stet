// Where a leader changes a walk, and sees what that would reopen before they save it.
import drafts
import editing { Draft }
import router
import ../../share/permission { Cost }
import ../../share/posting { Posting }
import ../../src/planning { Proposal }
import ../../src/postings
import ../../src/walks { Details }
import ./costs
import ./layout { Shell }
import ./planner { Planner }

view ChangeScreen(id: Text) at "/walks/{id}/change" in Shell {
  live walk = await Server.walks.details(id)
  live posted = await Server.postings.list()

  <title>"Change {@walk.title}"</title>
  <hgroup>
    <h1>"Change {@walk.title}"</h1>
    <p>"An approval stands for as long as the plan keeps within its terms."</p>
  </hgroup>
  if not @walk.is_mine {
    <p class="empty">"Only its leader can change a walk."</p>
  } else if @walk.status.has_ended() {
    <p class="empty">"{@walk.status.title}. This walk can't be changed."</p>
  } else {
    <ChangeForm id={id} walk={@walk} posted={@posted}/>
  }
}

view ChangeForm(id: Text, walk: Details, posted: [Posting]) {
  var draft = Draft.of(Proposal { title: walk.title, plan: walk.plan })
  live wanted = @draft.plan.value() else walk.plan
  live cost: Cost = costs.of(walk, posted, @wanted)

  <form
    class="planner-form"
    edits={edit @draft}
    key={id}
    on.submit={
      await Server.planning.change(id, @cost, form)
      router.push("/walks/{id}")
    }
  >
    <drafts.Autosave name="change"/>
    <Planner draft={edit @draft} situation={costs.situation(walk, posted)}>
      if @wanted != walk.plan and costs.closures_text(posted, @wanted) is none {
        <p class="cost alert" class.warning={not @cost.lapsing.is_empty() or @cost.reopens_release}>
          {costs.text(@cost)}
        </p>
      }
      <div class="row">
        <button class="primary">"Save the change"</button>
        <button
          type="button"
          on.click={
            form.reset()
            router.push("/walks/{id}")
          }
        >
          "Leave it as it was"
        </button>
      </div>
    </Planner>
  </form>
}
