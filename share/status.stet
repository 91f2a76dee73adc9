// Where a walk has got to, as its leader and the secretary are told.
pub table Status | title: Str | tone: Literal {
  asking   | "Awaiting landholders" | "warning"
  blocked  | "Needs a change"       | "danger"
  ready    | "Awaiting release"     | "hue-1"
  cleared  | "Cleared"              | "success"
  canceled | "Canceled"             | "neutral"
  past     | "Day has passed"       | "neutral"
}

pub fn Status.is_closed(self) -> Bool { self is :canceled | :past }
