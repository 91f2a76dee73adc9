// Where a walk has got to, as its leader and the secretary are told.
pub table Status | title: Str             | tone: Literal {
  asking         | "Awaiting landholders" | "warning"
  blocked        | "Needs a change"       | "danger"
  ready          | "Awaiting release"     | "hue-1"
  cleared        | "Cleared"              | "success"
  canceled       | "Canceled"             | "neutral"
  past           | "Day has passed"       | "neutral"
}

// A walk is active until it has ended.
pub fn Status.has_ended(self) -> Bool { self is :canceled | :past }

// Whether the group is coming, as a landholder is told.
pub table Outlook | title: Str {
  unconfirmed     | "The club hasn't confirmed the walk yet"
  going_ahead     | "The walk is going ahead"
  rerouted        | "The route no longer comes this way"
  canceled        | "The walk has been canceled"
  past            | "The day has passed"
}

// Whether the walk is active, and still comes this way.
pub fn Outlook.is_active(self) -> Bool { self is :unconfirmed | :going_ahead }
