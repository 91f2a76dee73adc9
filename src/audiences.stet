// Who is due which mail when a walk changes. This is the table "Who is mailed" in NOTES.md, apart
// from a change of hands and a returning landholder, which news.stet mails without asking here.
import time { Date }
import ../share/holdings { Holding }
import ../share/posting { Closure }
import ../share/status { Status }
import ./news_mail { Topic }
import ./walk { Walk }

// What brought a change about, where comparing the walk before and after wouldn't show it.
pub type Cause =
  | new_note              // Gate notes are kept apart from the walk.
  | new_closure(Closure)  // It's on one of the route's stretches, which may be closed already.
  | other

pub fn Cause.closes_on(self, date: Date) -> Bool {
  self is :new_closure(closure) and closure.covers(date)
}

// `before` is none for a new walk.
pub data Change { before: read Walk?, after: read Walk, cause: read Cause, today: Date }

fn Change.old_status(self) -> Status? { @before?.status(@today) }

fn Change.new_status(self) -> Status { @after.status(@today) }

fn Change.becomes(self, status: Status) -> Bool {
  @new_status() == status and @old_status() != status
}

// A holding is listed once for each of its stretches that has the news.
pub fn Change.for_landholders(self) -> List<(Holding, Topic)> {
  var due = List<(Holding, Topic)>()
  for crossing in @after.crossings {
    stretch = crossing.ask.stretch
    was_asked = @before?.crossing(stretch)?.awaits_answer() else false
    if crossing.awaits_answer() and not was_asked { due.push((stretch.holding, :asked)) }
  }

  for crossing in @before?.crossings else [] {
    stretch = crossing.ask.stretch
    is_off = @after.stage is :canceled or @after.crossing(stretch) is none
    if crossing.is_permitted() and is_off { due.push((stretch.holding, :not_coming)) }
  }

  if @becomes(:cleared) {
    for crossing in @after.crossings {
      if crossing.is_by_standing_terms() { due.push((crossing.ask.stretch.holding, :released)) }
    }
  }

  due
}

pub fn Change.for_secretaries(self) -> Topic? {
  if not @becomes(:ready) { return none }
  is_taken_back = @old_status() == Status.cleared and @before?.plan == @after.plan
  if is_taken_back { :taken_back } else { :ready }
}

pub fn Change.for_leader(self) -> Topic? {
  previous = try @before  // They asked for a new walk themselves.
  match (previous.status(@today), @new_status()) {
    // While a stretch is closed, each closure that covers the day is news, and nothing else is.
    (_, :blocked) if @after.has_closed_stretch() => if @cause.closes_on(@after.plan.date) {
      :closed
    } else {
      none
    }
    (:cleared, :cleared) if @cause is :new_note or @after.answers() != previous.answers() =>
      :new_terms
    (was, now) if was == now => none
    (:cleared, _) | (_, :cleared | :blocked | :canceled) => :status
    else => none
  }
}
