// The list of elections, where a secretary also starts a new one.
import editing { Draft }
import icons { Icon }
import messages { translate }
import widgets/dialog
import ../../share/details { Details }
import ../../src/account
import ../../src/elections { Summary }
import ./details_fields { DetailsFields }
import ./layout { Shell }

view HomeScreen() at "/" in Shell {
  live profile = await Server.account.profile()
  live summaries = await Server.elections.list()
  var is_creating = false

  <header>
    <h1>{translate("Board elections")}</h1>
    if @profile.is_secretary {
      <button on.click={@is_creating = true}>
        <Icon name={icons.plus}/>
        {translate("New election")}
      </button>
    }
  </header>
  if @summaries.is_empty() {
    <p class="empty">{translate("There are no elections yet.")}</p>
  }
  for summary in @summaries { <ElectionCard summary={summary}/> }
  if @is_creating { <NewElection on.close={@is_creating = false}/> }
}

view ElectionCard(summary: Summary) {
  <article class="card election"><h2>{summary.details.title}</h2></article>
}

view NewElection(on.close) {
  var draft = Draft<Details>.blank()

  <dialog.Dialog aria-label={translate("New election")} on.close={on.close()}>
    <h2>{translate("New election")}</h2>
    <form
      edits={edit @draft}
      key={1}
      on.submit={
        _ = await Server.elections.create(form)
        on.close()
      }
    >
      <DetailsFields details={edit @draft}/>
      <footer>
        <button type="button" on.click={on.close()}>{translate("Cancel")}</button>
        <button class="primary">{translate("Create draft")}</button>
      </footer>
    </form>
  </dialog.Dialog>
}
