// The secretary's view of every walk.
import fields
import time { Date }
import extra/data_table
import ../../share/status { Status }
import ../../share/wording { day_text }
import ../../src/desk
import ../../src/holders
import ../../src/walks { Summary }
import ./layout { Shell }
import ./walk_list { WalkList }
import ./walk_parts { StatusBadge }

view DeskScreen() at "/desk" in Shell {
  live walks = await Server.desk.list()
  live tenures = await Server.holders.list()
  live unheld = @tenures.count(tenure => tenure.holder_id is none)
  live ready = @walks.filter(walk => walk.status is :ready)

  <title>"Release desk"</title>
  <hgroup>
    <h1>"Release desk"</h1>
    <p>"A walk is ready for you once every landholder along it has agreed."</p>
  </hgroup>
  if @unheld > 0 {
    <p class="alert warning">
      <span>
        "Nobody answers for {@unheld.with_noun("holding", "holdings")}, so no walk can cross there. "
        <a href="/holdings">"Name the landholders"</a>
      </span>
    </p>
  }
  if @ready.is_empty() { <p class="empty">"Nothing is waiting for release."</p> }
  <WalkList walks={@ready} label="Ready for release"/>
  <h2>"All walks"</h2>
  <WalkTable walks={@walks}/>
}

data Row {
  id: Text,
  title: Text,
  day: Date,
  leader: Text,
  party: Int,
  permitted: Text,
  status: Status,
}

Row is fields.Fields

fn Row.new(walk: Summary) -> Row {
  Row {
    id: walk.id,
    title: walk.title,
    day: walk.plan.date,
    leader: walk.leader,
    party: walk.plan.party,
    permitted: "{walk.permitted} of {walk.plan.route.legs.size}",
    status: walk.status,
  }
}

view WalkTable(walks: [Summary]) {
  live statuses = Status.all.map(it => data_table.FilterOption { value: it.name, label: it.title })
  live columns = [
    data_table.column("title", "Walk"),
    data_table.column("day", "Day"),
    data_table.column("leader", "Leader"),
    data_table.column("party", "Walkers", numeric: true),
    data_table.column("permitted", "Stretches permitted", sortable: false),
    data_table.column("status", "Status", filter: true, options: @statuses),
  ]
  live rows = walks.map(walk => Row(walk))
  live table = data_table.table(@rows, row => row.id, @columns, default_sort: "-day")

  <data_table.DataTable table={@table} label="All walks" empty="Nobody has planned a walk yet.">
    view cell(row, field) {
      match field {
        "title" => <a class="row-link" href="/walks/{row.id}">{row.title}</a>
        "day" => "{day_text(row.day)}"
        "status" => <StatusBadge status={row.status}/>
        else => "{@table.cell_text(row, field)}"
      }
    }
  </data_table.DataTable>
}
