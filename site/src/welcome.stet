// What a visitor sees.
import ../../share/terrain { Stretch }
import ./fell_map { FellMap, RouteLine }
import ./sign_in { SignInForm }

const showcase: [(Stretch, Literal)] = [
  (:drove_lane, "success"),
  (:shepherds_rake, "success"),
  (:raven_edge, "warning"),
  (:limestone_stair, "success"),
  (:lambing_fields, "success"),
]

pub view Welcome() {
  <main class="flow welcome">
    <hgroup>
      <h1>"Permission to Cross"</h1>
      <p>
        "Club walks over the Skelder Fells, agreed stretch by stretch with the people who farm them."
      </p>
    </hgroup>
    <div class="beside-map">
      <SignInForm/>
      <aside>
        <FellMap label="The Skelder Fells">
          for i, (stretch, tone) in showcase key stretch {
            <RouteLine stretch={stretch} mark="{i + 1}" tone={tone}/>
          }
        </FellMap>
      </aside>
    </div>
  </main>
}
