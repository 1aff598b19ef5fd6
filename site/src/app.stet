import widgets/toasts
import widgets/tooltips
import ./state
import ./views/bids { Bids }
import ./views/briefing_panel { BriefingPanel }
import ./views/findings { Findings }
import ./views/method_panel { MethodPanel }
import ./views/scoreboard { Scoreboard }
import ./views/toolbar { Toolbar, run_shortcut }
import ./views/weights_panel { WeightsPanel }
import ./views/what_if { WhatIf }

view Page() {
  // A field sends `change` when a drag or a burst of typing is over.
  <div
    class="page"
    on.keydown={run_shortcut(event)}
    on.change={state.settle()}
    on.focusout={state.settle()}
  >
    <header>
      <img src="/icon.svg" alt="" width="44" height="44"/>
      <div class="title">
        <h1>"Tender Weights Rehearsal"</h1>
        <p class="muted">
          "Try your street cleaning weights on made-up bids, and see what they'd pay for before you publish."
        </p>
      </div>
      <Toolbar/>
    </header>
    <main>
      <div class="controls">
        <Scoreboard/>
        <WeightsPanel/>
        <MethodPanel/>
      </div>
      <div class="results">
        <Findings/>
        <Bids/>
        <WhatIf/>
        <BriefingPanel/>
      </div>
    </main>
    <toasts.ToastList/>
    <tooltips.Tooltips/>
  </div>
}
