// Who wins, and whether an also-ran had a hand in it.
import icons { Icon }
import ../state
import ../words/verdict { Finding }

pub view Findings() {
  live color = state.outcomes.first_where(it => it.place == 1)?.bid.color

  <div class="findings">
    <section class="panel result color-{@color?.name else "none"}" aria-label="Result">
      <Words finding={verdict.result(state.outcomes)}><Icon name={icons.trophy}/></Words>
    </section>
    <AlsoRans/>
  </div>
}

view AlsoRans() {
  live is_spoiled = state.spoiler is not none

  <section
    class="panel also-rans"
    class.spoiled={@is_spoiled}
    aria-label="Also-ran check"
    tabindex="-1"
  >
    <Words finding={verdict.also_rans(state.outcomes, state.spoiler)}>
      <Icon name={if @is_spoiled { icons.triangle_alert } else { icons.check }}/>
    </Words>
    <div class="row">
      if state.spoiler is some(spoiler) {
        <button class="small" on.click={state.sit_out(spoiler.losers)}>
          "See it without them"
        </button>
        <button class="small" on.click={state.set_method(:fixed_budget)}>
          "Try a fixed budget"
        </button>
      }
      for at, bid in state.current.bids key at {
        if bid.is_sitting_out {
          <button class="small" on.click={state.set_sitting_out(at, false)}>
            "Bring back {bid.title()}"
          </button>
        }
      }
    </div>
  </section>
}

view Words(finding: Finding, children: view()) {
  <header>
    <span class="emblem">children()</span>
    <h2 aria-live="polite">{finding.headline}</h2>
  </header>
  <p>{finding.detail}</p>
}
