// For claims about which rows a function changes, and which it leaves alone.
import server/store
import ../share/holdings { Holding }
import ../share/terrain { Stretch }
import ./state { State }

pub spec fn keeps_walk_and_notes(before: State, after: State, id: Text) -> Bool {
  identical(after.walks.row(id), before.walks.row(id)) and every name: Text {
    identical(after.gate_notes.row((id, name)), before.gate_notes.row((id, name)))
  }
}

// Whether the rows for this land's stretches have gone, and no other has changed.
pub spec fn ends_rows_on<T: store.Row + Copy + Owned>(
  land: [Holding],
  before: store.Table<Text, T>,
  after: store.Table<Text, T>,
) -> Bool {
  every stretch: Stretch {
    not land.has(stretch.holding) or after.row(stretch.name) is none
  }
    and every name: Text {
      identical(after.row(name), before.row(name))
        or (after.row(name) is none
          and Stretch.from_name(name) is some(stretch)
          and land.has(stretch.holding))
    }
}
