// The warning that a secretary gets before land changes hands.
import locale
import widgets/dialog
import ../../share/holdings { Holding }
import ../../src/holders

// Returns how many walks would lose an answer, or none if the secretary backs out.
pub fn confirm(land: List<Holding>) -> Int? {
  count = await Server.holders.walks_at_stake(land)
  if count == 0 { return 0 }
  names = locale.list(land.map(holding => Text(holding.title)))
  is_sure = await dialog.confirm(
    "{count.with_noun("walk", "walks")} would lose answers",
    detail: "Every answer and gate note for {names} would end, along with its standing terms and closures, and no walk over that land would stay cleared. Giving it back restores nothing.",
    accept: "End the answers",
    decline: "Leave it as it is",
    is_destructive: true,
  )

  if is_sure { count } else { none }
}
