// The walks that a member leads.
import icons { Icon }
import ../../src/walks
import ./layout { Shell }
import ./walk_list { WalkList }

view MyWalksScreen() at "/walks" in Shell {
  live mine = await Server.walks.mine()
  live ahead = @mine.filter(walk => not walk.status.has_ended())
  live ended = @mine.filter(walk => walk.status.has_ended()).reversed()

  <title>"My walks"</title>
  <header>
    <h1>"My walks"</h1>
    <a class="button primary" href="/plan"><Icon name={icons.plus}/>"Plan a walk"</a>
  </header>
  if @ahead.is_empty() {
    <p class="empty">
      "You have no walks ahead. Plan a route, and each landholder along it will be asked for you."
    </p>
  }
  <WalkList walks={@ahead} label="Ahead"/>
  if not @ended.is_empty() {
    <h2>"Past and canceled"</h2>
    <WalkList walks={@ended} label="Past and canceled"/>
  }
}
