import server/scenarios { checkpoint, set_peer, wait }
import ../share/plan { larch_round }
import ./closures { close, days, lift_one }
import ./holders { cleared_by_the_beck, give }
import ./main { play }
import ./news { Letter, letters_after }
import ./requests { Club, hours }
import ./standing { cleared_all_day, release }

const headline = "Your walk on Saturday 13 March 2027:"

// The last mail that these steps bring the leader.
fn last_letter(steps: fn()) -> Letter {
  letters_after(steps).last_where(it => it.to == "lea") else panic("the leader wasn't mailed")
}

test "case 1: a mail that the relay is slow to take doesn't come after newer news" with scenarios {
  play(() => {
    (club, is_declined) = (Club(), each(true, false))
    for stretch in larch_round().route.stretches() {
      club.approve(stretch, hours("06:00", "22:00"))
    }

    last = last_letter(() => {
      since = checkpoint()
      set_peer("smtp", :slow(15s))
      release(club)
      wait(4s)
      set_peer("smtp", :ok)
      if is_declined {
        club.decline(:larch_ride, "Felling")
      } else {
        club.approve(:larch_ride, hours("06:00", "10:15"))
      }

      // The fake relay lists a mail as soon as it's offered, so another by now would overtake it.
      wait(10s)
      expect since.outgoing_calls("MAIL lea").size == 1
      wait(5m)
    })

    if is_declined {
      expect last.first_line == "{headline} Needs a change." and last.sheet.is_empty()
    } else {
      expect last.sheet[0] == "09:00 Aldby Green, 12 walkers. Set off by 09:04."
    }
  })
}

test "case 2: a mail that an outage held up doesn't come after newer news" with scenarios {
  play(() => {
    club = cleared_all_day()
    last = last_letter(() => {
      set_peer("smtp", :down)
      _ = close(club.bea, :larch_ride, days(13, 13))
      wait(40m)
      lift_one(club.bea, :larch_ride)
      set_peer("smtp", :ok)
      release(club)
      wait(1h)
    })

    expect last.first_line == "{headline} Cleared."
    expect last.sheet[0] == "09:00 Aldby Green, 12 walkers. Set off by 20:04."
  })
}

test "the mail for a change of hands has the sheet, if the walk stays cleared" with scenarios {
  play(() => {
    club = cleared_by_the_beck()
    last = last_letter(() => give(club, :birkrigg, "Gil"))
    expect last.first_line == "{headline} A holding has changed hands, so its answers have ended."
    expect last.sheet.first() == "09:00 Aldby Green, 12 walkers. Set off by 19:11."
  })
}
