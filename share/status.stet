// Where a walk has got to, as its leader and the secretary are told.
pub table Status | title: Str             | tone: Literal {
  asking         | "Awaiting landholders" | "warning"
  blocked        | "Needs a change"       | "danger"
  ready          | "Awaiting release"     | "hue-1"
  cleared        | "Cleared"              | "success"
  canceled       | "Canceled"             | "neutral"
  past           | "Day has passed"       | "neutral"
}

pub fn Status.is_closed(self) -> Bool { self is :canceled | :past }

// Whether the group is coming, as a landholder is told.
pub table Outlook | title: Str {
  unconfirmed     | "The club hasn't confirmed the walk yet"
  going_ahead     | "The walk is going ahead"
  rerouted        | "The route no longer comes this way"
  canceled        | "The walk has been canceled"
  past            | "The day has passed"
}

pub fn Outlook.is_open(self) -> Bool { self is :unconfirmed | :going_ahead }
