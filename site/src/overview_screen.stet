// An election's first screen.
import ../../src/elections
import ./election_layout { ElectionLayout }

view OverviewScreen(id: Text) at "/elections/{id}" in ElectionLayout {
  live overview = await Server.elections.overview(id)

  if not @overview.details.introduction.is_blank() {
    <p class="prose lead">{@overview.details.introduction}</p>
  }
}
