// A screen that can't hear the server shows what it last heard. A permission may have been
// withdrawn since, so it mustn't go on saying "Cleared".
import notices { Notices }
import ../../share/status { Status }

pub live is_lost = notices.all.any(notice => notice.kind is :out_of_date)

// A status's name and tone, as far as the page can vouch for them.
pub table wording(status: Status, is_out_of_date: Bool) -> (Str, Literal) {
  :cleared | true => ("Was cleared", "warning")
  _        | _    => (status.title, status.tone)
}

// Stet's own notice can be dismissed, which would make `is_lost` false. This one can't.
pub view LostSignalNotice() {
  <Notices status class="alert warning">
    view show(notice) {
      if notice.kind is not :out_of_date { return }
      <span>{notice.text}</span>
      for offer in notice.choices if offer.choice is not :dismiss key offer.choice {
        <notices.Button notice={notice} choice={offer.choice}>{offer.label}</notices.Button>
      }
    }
  </Notices>
}
