// Where the secretary says who answers for each holding.
import editing { Draft }
import widgets/toasts
import ../../src/holders { Tenure }
import ../../src/people { Person }
import ./handover
import ./layout { Shell }

view HoldersScreen() at "/holdings" in Shell {
  live tenures = await Server.holders.list()
  live everyone = await Server.people.list()

  <title>"Holdings"</title>
  <header>
    <hgroup>
      <h1>"Holdings"</h1>
      <p>
        "Say who answers for each holding. They'll see the requests to cross it, and no others. "
        "Its standing terms and closures end when it changes hands."
      </p>
    </hgroup>
    <a class="button" href="/people">"Invite a landholder"</a>
  </header>
  <ul class="tiles">
    for tenure in @tenures { <TenureRow tenure={tenure} everyone={@everyone}/> }
  </ul>
}

view TenureRow(tenure: Tenure, everyone: [Person]) {
  live holding = tenure.holding
  live holder = everyone.first_where(person => tenure.holder_id == person.id)
  var draft = Draft.of(tenure.holder_id)

  <li>
    <div><h3>{@holding.title}</h3><p class="muted">{@holding.land}</p></div>
    if @holder is some(person) {
      if person.is_disabled {
        <span class="badge danger">"Account disabled"</span>
      } else if person.is_invited {
        <span class="badge warning">"Hasn't signed in yet"</span>
      }
    } else {
      <span class="badge warning">"Nobody can answer"</span>
    }
    <form
      class="row"
      edits={edit @draft}
      key={@holding.name}
      on.submit={
        is_same = @draft.value() == tenure.holder_id
        accepted = (if is_same { some(0) } else { await handover.confirm([@holding]) }) else {
          form.reset()
          return
        }

        await Server.holders.assign(@holding, accepted, form)
        toasts.show("{@holding.title} has been saved.", kind: :success)
      }
    >
      <select aria-label="Landholder of {@holding.title}" value={edit @draft}>
        <option value="">"Nobody"</option>
        for person in everyone {
          <option value={person.id}>"{person.name} ({person.email})"</option>
        }
      </select>
      <button aria-label="Save {@holding.title}">"Save"</button>
    </form>
  </li>
}
