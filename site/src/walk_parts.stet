// Small pieces that several screens draw.
import time { Date }
import ../../share/clock { clock_text, duration_text, minute_of, minutes_in_day, span_text }
import ../../share/permission { Crossing, Terms }
import ../../share/plan { Ask, Plan }
import ../../share/status { Status }
import ../../share/wording { answer_label, distance_text }
import ./signal

pub view StatusBadge(status: Status) {
  (title, tone) = signal.wording(status, signal.is_lost)

  <span class="badge {tone}">{title}</span>
}

pub view AnswerBadge(crossing: Crossing) {
  (label, tone) = answer_label(crossing.answer)

  <span class="badge end {tone}">{label}</span>
  if crossing.is_by_standing_terms() { <span class="by-terms muted">"By standing terms"</span> }
}

// A leaf from a calendar. The row that it's in gives the day in words too.
pub view DayLeaf(date: Date) {
  <span class="day-leaf" aria-hidden="true">
    <b>"{date.day}"</b>
    {time.month_names[date.month - 1].first_bytes(3)}
  </span>
}

pub view PlanFigures(plan: Plan) {
  start = minute_of(plan.start)

  <dl class="figures">
    <div><dt>"On the hill"</dt><dd>{span_text(start, plan.finish())}</dd></div>
    <div><dt>"Time"</dt><dd>{duration_text(plan.finish() - start)}</dd></div>
    <div><dt>"Distance"</dt><dd>{distance_text(plan.route.meters())}</dd></div>
    <div><dt>"Climb"</dt><dd>"{plan.climb()} m"</dd></div>
  </dl>
}

// The group's time on a stretch, drawn over the permitted hours. It spans from about two hours
// before the group arrives until as long after it has left.
pub view HoursBar(ask: Ask, terms: Terms) {
  live first = max(0, (ask.enters / 60 - 2) * 60)
  live last = min(minutes_in_day, (ask.leaves.ceil_div(60) + 2) * 60)

  fn x(minute: Int) -> Int {
    (minute.clamp(@first, @last) - @first) * 100 / (@last - @first)
  }

  <div class="hours-bar" aria-hidden="true">
    <div class="track">
      <span
        class="permitted"
        style.left="{x(terms.from)}%"
        style.width="{x(terms.until) - x(terms.from)}%"
      ></span>
      <span
        class="group"
        class.outside={ask.enters < terms.from or ask.leaves > terms.until}
        style.left="{x(ask.enters)}%"
        style.width="{x(ask.leaves) - x(ask.enters)}%"
      ></span>
    </div>
    <div class="hours">
      for minute in @first..=@last by 60 { <span>{clock_text(minute)}</span> }
    </div>
  </div>
}
