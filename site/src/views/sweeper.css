svg {
  width: var(--sweeper-width, 6rem);
  overflow: visible;
  fill: none;
  stroke: var(--navy);
  stroke-width: 2.5;
  stroke-linecap: round;
  stroke-linejoin: round;
}

.white { fill: #fff; }
.dark { fill: var(--navy); }
.livery { fill: var(--bidder); }
.beacon { fill: #ff9d2e; }
.crown { fill: #ffe14d; }

@media (prefers-reduced-motion: no-preference) {
  .winning .van { animation: hop 0.3s ease-out 2; }
}

@keyframes hop {
  50% { translate: 0 -5px; }
}
