// The first screen sends each person on to the one that they use most.
import router
import ../../src/account
import ./layout { Shell }

view Home() at "/" in Shell {
  live me = await Server.account.me()

  task send_on {
    if @me.is_secretary {
      router.replace("/desk")
    } else if @me.holdings.is_empty() {
      router.replace("/walks")
    } else {
      router.replace("/land")
    }
  }

  <title>"Permission to Cross"</title>
}
