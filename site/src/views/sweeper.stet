// A little road sweeper in its bidder's color, whose face says how the bid is doing.
import ../rules/rehearsal { Outcome }

pub view Sweeper(outcome: Outcome) {
  live is_winner = outcome.place == 1

  <svg viewBox="0 0 120 76" aria-hidden="true" class.winning={@is_winner}>
    <g class="van">
      if @is_winner {
        <path class="crown" d="M66 20 L63 5 L71 11 L77 3 L83 11 L91 5 L88 20 Z"/>
      } else {
        <path class="beacon" d="M72 20 v-3 a5 5 0 0 1 10 0 v3 Z"/>
      }
      <rect class="white" x="8" y="27" width="52" height="35" rx="8"/>
      <path class="livery" d="M8 46 q13 -9 26 -2 t26 -3 v9 q-13 10 -26 3 t-26 2 Z"/>
      <path class="white" d="M58 62 V27 q0 -7 7 -7 h20 q9 0 12 10 l3 14 v13 q0 5 -5 5 Z"/>
      if outcome.place is none {
        <path d="M69 36 q3 3 6 0 M84 36 q3 3 6 0 M76 47 h7"/>
      } else {
        <circle class="dark" cx="72" cy="35" r="1.6"/>
        <circle class="dark" cx="87" cy="35" r="1.6"/>
        if @is_winner {
          <path class="dark" d="M73 42 h13 a6.5 6.5 0 0 1 -13 0 Z"/>
        } else {
          <path d="M74 44 q5.5 5 11 0"/>
        }
      }
    </g>
    <path class="beacon" d="M103 63 h9 l5 10 h-19 Z"/>
    <path d="M100 54 q8 0 8 9 M105 68 l-1 5 M110 68 l1 5"/>
    for x in [27, 78] {
      <circle class="dark" cx={x} cy="65" r="8"/>
      <circle class="white" cx={x} cy="65" r="4.5"/>
    }
  </svg>
}
