// The buttons for trying a late start.
import icons { Icon }
import locale
import ../../share/clock { clock_text, minute_of, minutes_in_day, zone_name }
import ../../share/plan { Delay, Plan }

const step = 5

pub view DelayPicker(plan: Plan, edit delay: Delay) {
  var now = Clock.now()
  live most = minutes_in_day - 1 - plan.finish()  // The walk still has to be over before midnight.
  live overdue = minutes_overdue(plan, @now)

  task keep_time {
    loop {
      await sleep(15s)
      @now = Clock.now()
    }
  }

  fn choose(minutes: Int) { @delay = minutes.clamp(0, max(0, @most)) }

  <div class="delay" role="group" aria-label="Try a late start">
    <h2>"Running late? Try a later start"</h2>
    <div class="stepper">
      <button
        aria-label="{step} minutes earlier"
        disabled={@delay == 0}
        on.click={choose(@delay - step)}
      >
        <Icon name={icons.minus}/>
      </button>
      <output>{clock_text(minute_of(plan.start) + @delay)}</output>
      <button
        aria-label="{step} minutes later"
        disabled={@delay >= @most}
        on.click={choose(@delay + step)}
      >
        <Icon name={icons.plus}/>
      </button>
    </div>
    <div class="jumps">
      if 0 < @overdue <= @most {
        <button aria-pressed={@delay == @overdue} on.click={choose(@overdue)}>"Now"</button>
      }
      for minutes in [15, 30, 60] if minutes <= @most {
        <button aria-pressed={@delay == minutes} on.click={choose(minutes)}>
          "+{minutes} min"
        </button>
      }
    </div>
  </div>
}

// How long ago the walk should have started, by what the clocks show, even if they've changed
// since. It's negative until then.
fn minutes_overdue(plan: Plan, now: Moment) -> Int {
  offset = locale.utc_offset(now, zone: zone_name) else return 0
  (now + offset - plan.date.start_of_day()).ms() / 60_000 - minute_of(plan.start)
}
