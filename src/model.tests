// Runs generated actions on the real server and on a plain model of NOTES.md, and compares them
// after each one. The model calls none of the code that it checks. It has its own timetable, and
// knows an outdated screen by remembering what has happened since, and not by a revision.
import calls { Seen }
import time
import server/scenarios { TestClient, kill, move_clock, start }
import ../share/permission { Answer, Cost, Terms }
import ../share/plan { Plan, at, larch_round, march, route_from }
import ../share/posting { Posting }
import ../share/status { Outlook, Status }
import ../share/terrain { Stretch }
import ./closures
import ./desk
import ./main { play }
import ./postings
import ./requests { Approval, Request }
import ./standing
import ./walks { Version }
import ./scenes/club { Club, costing }
import ./scenes/land { closures_of, days, own_terms, set_terms }
import ./scenes/limits { use_asks, use_mails }
import ./scenes/mailbox { Letter, asked_to_cross, letters_after, not_coming, ready_for_release }
import ./scenes/users { signed_in }

type Person = lea | gil | bea | sue

// There are few of each choice, so that actions often meet.
table Way | stretch: Stretch | minutes: Int | is_garth: Bool | to: Str {
  coffin  | :coffin_road     | 44           | true           | "Hanging Stone"
  larch   | :larch_ride      | 27           | false          | "Three Larches"
  track   | :charcoal_track  | 21           | false          | "Mill Ford"
  meadows | :garth_meadows   | 24           | true           | "Aldby Green"
  beck    | :beck_side       | 30           | true           | "Skel Bridge"
}

// The first is the larch round's own time on Coffin Road, to the minute.
table Hours | from: Int | until: Int | max_party: Int {
  exact     | 540       | 584        | 12
  morning   | 540       | 680        | 12
  afternoon | 780       | 1080       | 16
  all_day   | 360       | 1200       | 16
}

table Days | first: Int | last: Int {
  saturday | 13         | 13
  weekend  | 13         | 14
  sunday   | 14         | 14
}

type Wording = same_note | new_note | no_note
type Edition = start | party | day | last_stretch | nothing
type Screen = fresh | old
type Decision = release | take_back

type Action =
  | approve(Way, Hours, Screen)
  | decline(Way, Screen)
  | approve_all(Hours)
  | approve_without_note(Way, Hours)
  | change(Edition)
  | set_terms(Way, Hours, Wording)
  | set_all_terms(Hours)
  | remove_terms(Way)
  | close(Way, Days)
  | lift_oldest
  | lift_newest
  | decide(Decision, Screen)
  | look  // Everyone's old screens are reloaded.
  | hand_over
  | seldom(Seldom)

// Some of these end the walk, so they're kept rare.
type Seldom = cancel(Screen) | next_day | crash | suspend_gil | intrude(Person, Way)

// ## The model

data Sketch { start: Int = 540, party: Int = 12, day: Int = 13, last: Way = :meadows }

data Visit { day: Int, enters: Int, leaves: Int, party: Int }

fn Sketch.ways(self) -> List<Way> { [:coffin, :larch, :track, @last] }

fn Sketch.visit(self, way: Way) -> Visit? {
  index = try @ways().find(way)
  enters = @start + @ways()[..index].sum(earlier => earlier.minutes)
  Visit { day: @day, enters, leaves: enters + way.minutes, party: @party }
}

fn Sketch.edited(self, edition: Edition) -> Sketch {
  match edition {
    :start => Sketch {
      ..self,
      start: match @start {
        540 => 564
        564 => 840
        else => 540
      },
    }
    :party => Sketch { ..self, party: if @party == 12 { 13 } else { 12 } }
    :day => Sketch { ..self, day: if @day == 13 { 14 } else { 13 } }
    :last_stretch => Sketch { ..self, last: if @last is :beck { :meadows } else { :beck } }
    :nothing => self
  }
}

fn fits(terms: Terms, visit: Visit) -> Bool {
  terms.date == march(visit.day)
    and terms.from <= visit.enters
    and visit.leaves <= terms.until
    and visit.party <= terms.max_party
}

data Note { writer: Person, text: Text }
data Rule { hours: Hours, note: Text }
data Shut { way: Way, days: Days, reason: Text }

data Model {
  today: Int = 12,
  sketch: Sketch = Sketch {},
  is_released: Bool = false,
  is_canceled: Bool = false,
  garth_holder: Person = :gil,
  answers: Map<Way, Answer> = Map(),
  notes: Map<Way, Note> = Map(),
  by_hand: Set<Way> = Set(),
  rules: Map<Way, Rule> = Map(),
  shut: List<Shut> = [],  // Those that aren't over, oldest first.
  ever_asked: Set<Way> = Set.of(Sketch {}.ways()),
  outdated_requests: Set<Way> = Set(),
  is_version_outdated: Bool = false,
  asks_left: Int,
  mailed: Map<Person, Int>,  // How many mails the leader's acts have sent each person today.
}

fn Model.holder(self, way: Way) -> Person {
  if way.is_garth { @garth_holder } else { :bea }
}

fn Model.answer(self, way: Way) -> Answer { @answers.get(way) else :waiting }

fn Model.status(self) -> Status {
  answers = @sketch.ways().map(way => @answer(way))
  if @is_canceled { return :canceled }
  if @today > @sketch.day { return :past }
  if answers.any(it => it is :declined(_) | :offered(_) | :closed(_)) { return :blocked }
  if answers.any(it => it is not :approved(_)) { return :asking }
  if @is_released { :cleared } else { :ready }
}

fn Model.is_active(self) -> Bool { @status() is not :canceled | :past }

fn Model.closure_on(self, way: Way, day: Int) -> Shut? {
  @shut.last_where(it => it.way == way and it.days.first <= day and day <= it.days.last)
}

fn Model.write_note(edit self, way: Way, text: Str) {
  _ = @notes.swap_remove(way)
  if text != "" { @notes[way] = Note { writer: @holder(way), text } }
}

fn Model.set_answer(edit self, way: Way, answer: Answer) {
  if answer == @answer(way) { return }
  @answers[way] = answer
  if answer is not :approved(_) { @is_released = false }
  @outdated_requests.add(way)
  @is_version_outdated = true
}

// Applies the closures and the standing terms to the whole route. It's run after every action.
fn Model.settle(edit self) {
  if not @is_active() { return }
  for way in @sketch.ways() {
    visit = @sketch.visit(way) else never
    if @closure_on(way, visit.day) is some(closure) {
      @set_answer(way, :closed(closure.reason))
      @write_note(way, "")
      continue
    }

    if @answer(way) is :closed(_) { @set_answer(way, :waiting) }
    Rule { hours, note } = copy @rules.get(way) else continue
    terms = terms_of(hours, visit.day)
    if @answer(way) is :waiting | :lapsed(_) and not @by_hand.has(way) and fits(terms, visit) {
      @set_answer(way, :approved(terms))
      @write_note(way, note)
    }
  }
}

fn terms_of(hours: Hours, day: Int) -> Terms {
  Terms { date: march(day), from: hours.from, until: hours.until, max_party: hours.max_party }
}

fn Model.set_terms(edit self, way: Way, hours: Hours, note: Str) {
  is_new = note != (@rules.get(way)?.note else "") and note != (@notes.get(way)?.text else "")
  @rules[way] = Rule { hours, note }
  was_given = not @by_hand.has(way) and @answer(way) is :approved(_) | :lapsed(_)
  if is_new and was_given and @is_active() {
    @write_note(way, note)
    @outdated_requests.add(way)
    @is_version_outdated = true
  }
}

// Each of these returns whether the server should accept it.
fn Model.respond(edit self, way: Way, hours: Hours?, note: Str, screen: Screen) -> Bool {
  visit = @sketch.visit(way) else return false
  if not @is_active() or (screen is :old and @outdated_requests.has(way)) { return false }
  if @answer(way) is :closed(_) { return false }
  @by_hand.add(way)
  if hours is some(given) {
    terms = terms_of(given, visit.day)
    @answers[way] = if fits(terms, visit) { :approved(terms) } else { :offered(terms) }
    @write_note(way, note)
  } else {
    @answers[way] = :declined("No")
    _ = @notes.swap_remove(way)
  }

  if @answer(way) is not :approved(_) { @is_released = false }
  @outdated_requests.add(way)
  @is_version_outdated = true
  true
}

// Returns what the change costs, or none if it should be refused.
fn Model.change(edit self, wanted: Sketch) -> Cost? {
  // It's between 09:01 and 09:20 on each day.
  has_begun = wanted.day < @today or (wanted.day == @today and wanted.start <= 550)
  if not @is_active() or (wanted.day != @sketch.day and has_begun) { return none }
  var cost = Cost { lapsing: [], reopens_release: @is_released and wanted != @sketch }
  if wanted == @sketch { return cost }
  if wanted.ways().any(way => @closure_on(way, wanted.day) is not none) { return none }
  adds_stretch = wanted.last != @sketch.last
  if adds_stretch and @asks_left == 0 { return none }

  if adds_stretch { @asks_left -= 1 }
  for way in Way.all {
    if wanted.visit(way) == @sketch.visit(way) { continue }
    @outdated_requests.add(way)
    visit = wanted.visit(way) else {
      _ = @answers.swap_remove(way)
      continue
    }

    @ever_asked.add(way)
    @answers[way] = match @answer(way) {
      :approved(terms) | :offered(terms) if fits(terms, visit) => :approved(terms)
      :approved(terms) => {
        cost.lapsing.push(way.stretch)
        :lapsed(terms)
      }
      :offered(terms) if wanted.day == @sketch.day => :offered(terms)
      :lapsed(terms) => :lapsed(terms)
      else => :waiting
    }
  }

  @sketch = wanted
  @is_released = false
  @is_version_outdated = true
  @settle()
  cost.lapsing.retain(stretch => {
    Way.all.any(way => way.stretch == stretch and @answer(way) is :lapsed(_))
  })

  cost
}

fn Model.hand_over(edit self, to: Person) {
  @garth_holder = to
  @rules.retain((way, _) => not way.is_garth)
  @shut.retain(it => not it.way.is_garth)
  if not @is_active() { return }
  for way in Way.all.filter(it => it.is_garth) {
    _ = (@answers.swap_remove(way), @notes.swap_remove(way), @by_hand.swap_remove(way))
    @outdated_requests.add(way)
  }

  @is_released = false  // Every route here begins on Low Garth Farm.
  @is_version_outdated = true
}

fn Model.may_decide(self, screen: Screen) -> Bool {
  @is_active() and not (screen is :old and @is_version_outdated)
}

fn Model.decide(edit self, decision: Decision, screen: Screen) -> Bool {
  is_release = decision is :release
  if not @may_decide(screen) or (is_release and @status() is :asking | :blocked) { return false }
  if @is_released != is_release { @is_version_outdated = true }
  @is_released = is_release
  true
}

fn Model.outlook(self, way: Way) -> Outlook {
  if @sketch.visit(way) is none { return :rerouted }
  match @status() {
    :cleared => :going_ahead
    :canceled => :canceled
    :past => :past
    else => :unconfirmed
  }
}

fn hhmm(minute: Int) -> Text { "{(minute / 60).zero_pad(2)}:{(minute % 60).zero_pad(2)}" }

// It's empty unless the walk is cleared. The last start is found by trying each minute.
fn Model.sheet(self) -> List<Text> {
  if @status() is not :cleared { return [] }
  var late = copy @sketch
  while late.ways()
      .all(way => @answer(way) is :approved(terms) and fits(terms, late.visit(way) else never)) {
    late.start += 1
  }

  var lines: List<Text> = [
    "{hhmm(@sketch.start)} Aldby Green, {@sketch.party} walkers. Set off by {hhmm(late.start - 1)}.",
  ]

  for way in @sketch.ways() {
    Visit { enters, leaves, .. } = @sketch.visit(way) else never
    :approved(terms) = @answer(way) else never
    land: Str = if way.is_garth { "Low Garth Farm" } else { "Birkrigg Wood" }
    lines.push(
      "{hhmm(enters)}–{hhmm(leaves)} {way.stretch.title} ({land}), to {way.to}. Be off by {hhmm(terms.until)}."
    )
    if not @by_hand.has(way) { lines.push("By standing terms") }
    if @notes.has(way) {
      lines.push("Has a gate note. Read it on the trailhead screen while you have a signal.")
    }
  }

  lines.push("{hhmm(@sketch.visit(@sketch.last)?.leaves else never)} {@sketch.last.to}.")
  lines.push(
    "This may have changed since it was sent. Check the trailhead screen when you have a signal."
  )
  lines
}

// A leader gets a new sheet when this changes, if the walk is then cleared.
fn Model.clearance(self) -> (Status, List<(Answer, Text?)>) {
  (@status(), @sketch.ways().map(way => (@answer(way), @notes.get(way)?.text)))
}

fn Model.awaits(self, way: Way) -> Bool {
  @sketch.ways().has(way) and @answer(way) is :waiting | :lapsed(_)
}

// The subjects of the mail that a change of plan, or canceling, sends this person.
fn Model.mail_for(edit self, before: Model, person: Person) -> List<Text> {
  var due = List<Text>()
  held = Way.all.filter(way => @holder(way) == person)
  if held.any(way => @awaits(way) and not before.awaits(way)) { due.push(asked_to_cross) }

  gone = held.filter(way => @is_canceled or not @sketch.ways().has(way))
  if gone.any(way => before.answer(way) is :approved(_)) { due.push(not_coming) }

  if person is :sue and @status() is :ready and before.status() is not :ready {
    due.push(ready_for_release)
  }

  due.truncate(min(due.size, 60 - (@mailed.get(person) else 0)))
  @mailed.get_or_insert(person, 0) += due.size
  due
}

// ## Playing it on the server

data Game {
  club: Club,
  model: Model,
  old_requests: Map<Way, Seen<Request>>,
  old_version: Seen<Version>,
}

fn Game.client(self, person: Person) -> TestClient {
  match person {
    :lea => @club.lea
    :gil => @club.gil
    :bea => @club.bea
    :sue => @club.sue
  }
}

// This is none for a stretch that has never been on the route.
fn Game.request(self, way: Way) -> Seen<Request>? {
  if not @model.ever_asked.has(way) { return none }
  Seen.of(@client(@model.holder(way)).send(Server.requests.one(@club.id, way.stretch)).request)
}

fn Game.look(edit self) {
  for way in Way.all {
    if @request(way) is some(seen) { @old_requests[way] = seen }
  }

  @old_version = @club.version()
  @model.outdated_requests = Set()
  @model.is_version_outdated = false
}

// A 500 would mean that only `State.rules` had stopped it.
fn expect_outcome<T: Owned>(user: TestClient, call: calls.ExportCall<T>, is_accepted: Bool) {
  status = user.post_call(call).status()
  expect if is_accepted { status == 200 } else { 400 <= status < 500 }
}

fn Game.respond(edit self, way: Way, hours: Hours?, note: Str, screen: Screen) {
  seen = (if screen is :old { @old_requests.get(way) } else { @request(way) }) else return
  call = if hours is some(given) {
    Server.requests.approve(seen, approval_of(given, note))
  } else {
    Server.requests.decline(seen, "No")
  }

  holder = @client(@model.holder(way))
  expect_outcome(holder, call, @model.respond(way, hours, note, screen))
}

fn approval_of(hours: Hours, gate_note: Str) -> Approval {
  (from, until) = (time_of(hours.from), time_of(hours.until))
  Approval { from, until, max_party: hours.max_party, gate_note }
}

fn Game.set_terms(edit self, way: Way, hours: Hours, note: Str) {
  set_terms(@client(@model.holder(way)), way.stretch, approval_of(hours, note))
  @model.set_terms(way, hours, note)
}

fn Game.close(edit self, way: Way, closed: Days, reason: Str) {
  day = @model.sketch.day
  is_stopped =
    @model.is_active() and @model.sketch.ways().has(way) and closed.first <= day <= closed.last
  closing = days(closed.first, closed.last, reason: reason)
  call = Server.closures.add(way.stretch, closing, if is_stopped { 1 } else { 0 })
  is_accepted = closed.last >= @model.today and @model.shut.count(it => it.way == way) < 20
  expect_outcome(@client(@model.holder(way)), call, is_accepted)
  if is_accepted { @model.shut.push(Shut { way, days: closed, reason }) }
}

fn Game.lift(edit self, index: Int) {
  Shut { way, reason, .. } = copy @model.shut.get(index) else return
  holder = @client(@model.holder(way))
  lifted = closures_of(holder, way.stretch).first_where(it => it.reason == reason) else never
  holder.send(Server.closures.lift(way.stretch, lifted.id))
  _ = @model.shut.remove(index)
}

fn time_of(minute: Int) -> time.TimeOfDay { at("00:00").plus(1m * minute) }

fn plan_of(sketch: Sketch) -> Plan {
  route = route_from(:aldby, sketch.ways().map(way => way.stretch))
  Plan {
    ..larch_round(),
    date: march(sketch.day),
    start: time_of(sketch.start),
    party: sketch.party,
    route,
  }
}

fn Game.version(self, screen: Screen) -> Seen<Version> {
  if screen is :old { @old_version } else { @club.version() }
}

// `note` is different each time.
fn Game.act(edit self, action: Action, note: Str) {
  match action {
    :approve(way, hours, screen) => @respond(way, hours, note, screen)
    :approve_without_note(way, hours) => @respond(way, hours, "", :fresh)
    :decline(way, screen) => @respond(way, none, "", screen)
    :approve_all(hours) => for way in Way.all { @respond(way, hours, "{note} {way.name}", :fresh) }
    :change(edition) => {
      wanted = @model.sketch.edited(edition)
      cost = @model.change(wanted)
      call = @club.changing(plan_of(wanted), cost else costing([]), title: note)
      expect_outcome(@club.lea, call, cost is not none)
    }
    :set_terms(way, hours, wording) => @set_terms(way, hours, match wording {
      :same_note => @model.rules.get(way)?.note else ""
      :new_note => note
      :no_note => ""
    })
    :set_all_terms(hours) => for way in Way.all { @set_terms(way, hours, "{note} {way.name}") }
    :remove_terms(way) => {
      holder = @client(@model.holder(way))
      holder.send(Server.standing.remove(own_terms(holder, way.stretch)))
      _ = @model.rules.swap_remove(way)
    }
    :close(way, closed) => @close(way, closed, note)
    :lift_oldest => @lift(0)
    :lift_newest => @lift(@model.shut.size - 1)
    :decide(decision, screen) => {
      call = match decision {
        :release => Server.desk.release(@version(screen))
        :take_back => Server.desk.take_back(@version(screen))
      }

      is_accepted = @model.decide(decision, screen)
      expect_outcome(@club.sue, call, is_accepted)
    }
    :look => @look()
    :hand_over => {
      is_gil = @model.garth_holder is :gil
      @club.give(:low_garth, if is_gil { "Bea" } else { "Gil" })
      @model.hand_over(if is_gil { :bea } else { :gil })
    }
    :seldom(:cancel(screen)) => {
      is_accepted = @model.may_decide(screen)
      expect_outcome(@club.lea, Server.walks.cancel(@version(screen)), is_accepted)
      if is_accepted { @model.is_canceled = true }
    }
    :seldom(:next_day) => if @model.today < 15 {
      move_clock(24h)
      @model.today += 1
      @model.asks_left = 60
      @model.mailed = Map()
      today = @model.today
      @model.shut.retain(it => it.days.last >= today)
    }
    :seldom(:suspend_gil) => {
      for is_disabled in [true, false] { @club.set_disabled("Gil", is_disabled) }

      @club.gil = signed_in("Gil")
      if @model.garth_holder is :gil { @model.rules.retain((way, _) => not way.is_garth) }
    }
    :seldom(:crash) => {
      kill()
      start([])
    }
    :seldom(:intrude(person, way)) => if person != @model.holder(way)
        and @request(way) is some(seen) {
      expect_outcome(@client(person), Server.requests.decline(seen, "No"), false)
    }
  }
}

fn Game.compare(self) {
  (shown, ways) = (@club.walk(), @model.sketch.ways())
  expect shown.status == @model.status() and shown.plan == plan_of(@model.sketch)
  expect shown.gates.map(gate => gate.crossing.answer) == ways.map(way => @model.answer(way))
  expect shown.gates.map(gate => gate.crossing.is_by_hand())
    == ways.map(way => @model.by_hand.has(way))
  expect shown.gates.map(gate => gate.note)
    == ways.map(way => if shown.status is :cleared { @model.notes.get(way)?.text } else { none })
  expect @club.sue.send(Server.walks.details(@club.id)).gates.all(gate => gate.note is none)

  posted = @club.lea.send(Server.postings.list())
  for way in Way.all {
    Posting { terms, closures, .. } = posted[Int(way.stretch)]
    expect terms.map(it => (it.from, it.until, it.max_party))
      == @model.rules.get(way).map(it => (it.hours.from, it.hours.until, it.hours.max_party))
    expect closures.map(it => it.reason)
      == @model.shut.filter(it => it.way == way).map(it => it.reason)
  }

  for person in [Person.gil, :bea] {
    inbox = @client(person)
      .send(Server.requests.inbox())
      .filter(it => it.request.crossing.ask.stretch != :water_meadows)  // That's from `use_mails`.
    held = Way.all.filter(way => @model.holder(way) == person and @model.ever_asked.has(way))
    expect inbox.size == held.size
    for way in held {
      listed = inbox.first_where(it => it.request.crossing.ask.stretch == way.stretch) else never
      own_note = if @model.notes.get(way) is some(note) and note.writer == person {
        note.text
      } else {
        ""
      }

      expect listed.outlook == @model.outlook(way) and listed.gate_note == own_note
      ask = listed.request.crossing.ask
      expect @model.sketch.visit(way) is not some(visit)
        or visit
          == Visit { day: ask.date.day, enters: ask.enters, leaves: ask.leaves, party: ask.party }
    }
  }
}

fn Game.compare_mail(edit self, before: Model, action: Action, sent: [Letter]) {
  sheets = sent.filter(it => not it.sheet.is_empty())
  expect sheets.all(it => it.to == "lea")
  is_due = @model.status() is :cleared and @model.clearance() != before.clearance()

  // These are several steps, each of which may send a sheet.
  if action is :approve_all(_) | :set_all_terms(_) {
    expect not is_due or sheets.any(it => it.sheet == @model.sheet())
  } else {
    expect sheets.map(it => it.sheet) == if is_due { [@model.sheet()] } else { [] }
  }

  if @model.sketch == before.sketch and @model.is_canceled == before.is_canceled { return }
  for person in Person.all {
    name: Str = if person is :sue { "admin" } else { person.name }
    expect sent.filter(it => it.to == name).map(it => it.subject) == @model.mail_for(before, person)
  }
}

type Actions = List<Action> where 20 <= it.size <= 40

test "the server agrees with a plain model of the rules" (actions: Actions) with scenarios {
  set_time_limit(5m)
  play_from(:approve_all(:morning), actions)
}

test "it agrees too when standing terms have cleared the walk" (actions: Actions) with scenarios {
  set_time_limit(5m)
  play_from(:set_all_terms(:morning), actions)
}

test "it agrees too when the leader's asks are running out" (actions: Actions) with scenarios {
  set_time_limit(5m)
  play_from(:set_all_terms(:morning), actions, asks_left: 1)
}

test "it agrees too when the leader's mail to some people is running out" (actions: Actions)
    with scenarios {
  set_time_limit(5m)
  play_from(:set_all_terms(:morning), actions, asks_left: 59, mailed: 59)
}

// `mailed` is how many mails Gil and Sue have had from the leader, which takes one of their asks.
fn play_from(approving: Action, actions: [Action], asks_left: Int = 60, mailed: Int = 0) {
  play(() => {
    club = Club()
    move_clock(11 * 24h + 1m)  // to the day before the walk
    if mailed > 0 { use_mails(club, mailed) } else { use_asks(club, 60 - asks_left) }
    var game = Game {
      club,
      model: Model { asks_left, mailed: Map.of([Person.gil, :sue], it => (it, mailed)) },
      old_requests: Map(),
      old_version: club.version(),
    }

    cleared: List<Action> = [approving, :look, :decide(:release, :fresh)]
    for i, action in cleared + actions {
      before = copy game.model
      sent = letters_after(() => game.act(action, "note {i}"))
      game.model.settle()
      game.compare()
      game.compare_mail(before, action, sent)
    }
  })
}
