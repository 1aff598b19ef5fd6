import icons { Icon }
import extra/data_table
import widgets/toasts
import ../state
import ../words/briefing { Briefing, trial_lead }
import ./criterion_icon { CriterionIcon }

live note = Briefing(state.current.scheme, state.names, state.outcomes, state.spoiler)

action copy_note() {
  skip if running

  if await Clipboard.write(@note.plain_text()) {
    toasts.show("Copied, ready to paste into your report.", kind: :success)
  } else {
    toasts.show("This browser wouldn't copy it. Select the text instead.", kind: :error)
  }
}

pub view BriefingPanel() {
  <section class="panel briefing" aria-labelledby="briefing-title">
    <header class="row">
      <h2 id="briefing-title">"In plain words, for councillors"</h2>
      <button class="small end" on.click={copy_note()}><Icon name={icons.clipboard}/>"Copy"</button>
      <button class="small" on.click={Window.print()}><Icon name={icons.printer}/>"Print"</button>
    </header>
    for at, rule in @note.rules key at { <p>{rule}</p> }
    <p>{@note.worth_lead}</p>
    <dl>
      for worth in @note.worths {
        <div class="worth">
          <dt><CriterionIcon criterion={worth.criterion}/>{worth.name}</dt>
          <dd>{worth.amount}</dd>
        </div>
      }
    </dl>
    <p>{trial_lead}</p>
    <Results/>
    for at, finding in @note.findings key at { <p>{finding}</p> }
  </section>
}

view Results() {
  live columns = [
    data_table.column("bidder", "Bidder", sortable: false),
    data_table.column("place", "Place", sortable: false),
    data_table.column("price", "Bid", sortable: false, numeric: true),
    data_table.column("score", "Score", sortable: false, numeric: true),
    data_table.column("winning_price", "Highest winning price", sortable: false, numeric: true),
  ]
  live table = data_table.table(@note.rows, row => "{row.id}", @columns)

  <data_table.Table table={@table} label="Results" empty="There are no bidders."/>
}
