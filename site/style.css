@import "stet/look";

@palette { color: #3446b5; buttons: ink }

:root {
  --radius: 10px;
  --font-size: 15px;
  --font-heading: ui-rounded, "Nunito", "Trebuchet MS", var(--font-sans);

  /* Navy is for whatever is drawn on a bidder's color, which is as bright by night as by day. */
  --navy: #1f2547;
  --ink: light-dark(var(--navy), #eef0ff);
  --soft-ink: light-dark(#585d7a, #b0b5d4);
  --paper: light-dark(#fff9ec, #14172b);
  --surface: light-dark(#fff, #20243f);
  --outline: light-dark(var(--navy), #596093);
  --track: light-dark(#ebe8e0, #363b60);

  /* The look's fields, menus and tables take their backgrounds from these. */
  --background: var(--surface);
  --card: var(--surface);
  --popover: var(--surface);
}

html, body { background: var(--paper); color: var(--ink); }
h1, h2, h3 { font-weight: 800; }
h1, h2, h3, p { margin: 0; }
h2 { font-size: 1.15rem; }
.muted { color: var(--soft-ink); }
.toast { overflow-wrap: anywhere; }

.panel {
  padding: 1.1rem 1.2rem;
  border: 2px solid var(--outline);
  border-radius: 18px;
  background: var(--surface);
}

.color-yellow { --bidder: #ffd54a; }
.color-violet { --bidder: #c3adff; }
.color-green { --bidder: #86e0a3; }
.color-coral { --bidder: #ff9f8f; }
.color-blue { --bidder: #8ccbff; }
.color-pink { --bidder: #ffaede; }
.color-teal { --bidder: #6fe0dc; }
.color-orange { --bidder: #ffb561; }

/* The criteria are shades of one blue, so that they aren't mistaken for bidders. */
.criterion-price { --criterion: light-dark(#1f2547, #eef0ff); --on-criterion: var(--surface); }
.criterion-cleaning { --criterion: light-dark(#3a50cf, #4a62e6); --on-criterion: #fff; }
.criterion-fleet { --criterion: #7f97f5; --on-criterion: var(--navy); }
.criterion-jobs { --criterion: #b9c8fb; --on-criterion: var(--navy); }

/* More blues couldn't be told apart, so her own are deep colors, where the bidders' are pale. */
.criterion-own_1 { --criterion: #0d857b; --on-criterion: #fff; }
.criterion-own_2 { --criterion: #a825b5; --on-criterion: #fff; }
.criterion-own_3 { --criterion: #b06a08; --on-criterion: #fff; }
.criterion-own_4 { --criterion: #737780; --on-criterion: #fff; }
.criterion-own_5 { --criterion: #cb1f45; --on-criterion: #fff; }
.criterion-own_6 { --criterion: #5a8a10; --on-criterion: #fff; }

/* A hundred points, split among the criteria. */
.bar { display: flex; height: 0.7rem; overflow: hidden; border-radius: 1rem; background: var(--track); }
.bar > span { background: var(--criterion); box-shadow: inset -1.5px 0 var(--surface); }

/* A slider is filled, as far as --filled, with the color of its criterion. */
input[type="range"] {
  width: 100%;
  height: 1.5rem;
  min-height: 0;
  margin: 0;
  background: linear-gradient(to right, var(--criterion) var(--filled), var(--track) 0) center / 100% 6px no-repeat;
  appearance: none;
  cursor: pointer;
}

input[type="range"]:disabled { opacity: 0.4; cursor: not-allowed; }

input[type="range"]::-webkit-slider-thumb {
  width: var(--thumb, 1.3rem);
  height: var(--thumb, 1.3rem);
  border: 2.5px solid var(--navy);
  border-radius: 50%;
  background: var(--primary);
  appearance: none;
}

input[type="range"]::-moz-range-thumb {
  box-sizing: border-box;
  width: var(--thumb, 1.3rem);
  height: var(--thumb, 1.3rem);
  border: 2.5px solid var(--navy);
  border-radius: 50%;
  background: var(--primary);
}

button.small { border: 1.5px solid var(--outline); background: var(--surface); color: var(--ink); font-weight: 600; }
button.small:hover { background: var(--track); }

.legend { display: flex; flex-wrap: wrap; gap: 0.15rem 1.1rem; margin: 0; padding: 0; font-size: 0.85rem; list-style: none; }
.legend li { margin: 0; overflow-wrap: anywhere; }

.swatch {
  display: inline-block;
  width: 0.85rem;
  height: 0.85rem;
  margin-inline-end: 0.35rem;
  border-radius: 4px;
  background-color: var(--bidder, #ffeedd);
  vertical-align: -0.12rem;
}

@media print {
  :root { --paper: #fff; color-scheme: light; }
}
