// The buttons that release a walk, take that back, or cancel it.
import calls
import icons { Icon }
import widgets/dialog
import ../../src/desk
import ../../src/walks { Details }

pub view ReleaseButtons(walk: Details) {
  live decision = calls.deciding_on(walk.version)

  if not walk.is_secretary { return }
  if walk.status is :ready {
    <button class="primary" on.click={await Server.desk.release(@decision.seen)}>
      <Icon name={icons.stamp}/>
      "Release the walk"
    </button>
  } else if walk.status is :cleared {
    <button on.click={await Server.desk.take_back(@decision.seen)}>"Take back the release"</button>
  }
}

pub view CancelButton(walk: Details) {
  live decision = calls.deciding_on(walk.version)

  <button
    on.click={
      is_sure = await dialog.confirm(
        "Cancel {walk.title}?",
        detail: "Its permissions will end, and this can't be undone.",
        accept: "Cancel the walk",
        decline: "Keep it",
        is_destructive: true,
      )

      if is_sure { await Server.walks.cancel(@decision.seen) }
    }
  >
    "Cancel walk"
  </button>
}
