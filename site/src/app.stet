import widgets/toasts
import widgets/tooltips
import ./session
import ./views/bids { Bids }
import ./views/briefing_panel { BriefingPanel }
import ./views/findings { Findings }
import ./views/method_panel { MethodPanel }
import ./views/scoreboard { Scoreboard }
import ./views/toolbar { Toolbar }
import ./views/undo_keys { confine_browser_undo, run_shortcut }
import ./views/weights_panel { WeightsPanel }
import ./views/what_if { WhatIf }

// No other control can get around a lock, by releasing it or by bringing back other weights.
claim never uses session.toggle_lock except [weights_panel.Weight]
claim never uses session.start_over except [Toolbar]
claim never uses session.undo except [Toolbar, run_shortcut]
claim never uses session.redo except [Toolbar, run_shortcut]

claim never uses session.overwrite except [
  session.adjust,
  session.toggle_lock,
  session.undo,
  session.redo,
]

view Page() {
  <div
    class="page"
    on.keydown={run_shortcut(event)}
    on.beforeinput={confine_browser_undo(event.handle)}
  >
    <header>
      <img src="/icon.svg" alt="" width="44" height="44"/>
      <div class="title">
        <h1>"Tender Weights Rehearsal"</h1>
        <p class="muted">
          "Try your street cleaning weights on made-up bids, and see what they'd pay for before you publish."
        </p>
      </div>
      <Toolbar/>
    </header>
    if session.is_stand_in {
      <p class="alert warning" role="alert">
        "Your saved rehearsal couldn't be read, so this is the sample."
      </p>
    }
    <main>
      <div class="controls">
        <Scoreboard/>
        <WeightsPanel/>
        <MethodPanel/>
      </div>
      <div class="results">
        <Findings/>
        <Bids/>
        <WhatIf/>
        <BriefingPanel/>
      </div>
    </main>
    <toasts.ToastList/>
    <tooltips.Tooltips/>
  </div>
}
