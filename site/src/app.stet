import widgets/toasts
import ./views/bids { Bids }
import ./views/findings { Findings }
import ./views/method_panel { MethodPanel }
import ./views/weights_panel { WeightsPanel }

view Page() {
  <div class="page">
    <header>
      <img src="/icon.svg" alt="" width="44" height="44"/>
      <div class="title">
        <h1>"Tender Weights Rehearsal"</h1>
        <p class="muted">
          "Try your street cleaning weights on made-up bids, and see what they'd pay for before you publish."
        </p>
      </div>
    </header>
    <main>
      <div class="controls">
        <WeightsPanel/>
        <MethodPanel/>
      </div>
      <div class="results">
        <Findings/>
        <Bids/>
      </div>
    </main>
    <toasts.ToastList/>
  </div>
}
