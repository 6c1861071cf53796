@import "stet/look";

/* The build works out the page's colors from this one. Each screen's own styles are beside it. */
@palette { color: #a21c6b }

:root {
  --font-heading: "Iowan Old Style", Georgia, "Liberation Serif", serif;
  --radius: 0.7rem;
  --footlights: #ffd98a;
}

h1 { font-size: 2rem }
h2 { font-family: var(--font-heading); font-size: 1.35rem }
.slim { max-width: 32rem }
.workbench { display: grid; grid-template-columns: repeat(auto-fit, minmax(min(24rem, 100%), 1fr)); gap: 1.5rem; align-items: start }
.picker { display: grid; gap: 0.4rem }
.cue { flex: none; min-width: 2rem; color: var(--primary-text); font: 700 1.4rem var(--font-heading); font-variant-numeric: lining-nums; text-align: center }
.list > li { align-items: center }
.list small { white-space: normal; text-wrap: balance }
p.alert { max-width: none }
.refusal { max-width: 36rem; margin: 15vh auto }
.refusal h1 { color: var(--foreground); font-size: 1.5rem }

/* A plum curtain under two spotlights. */
.stage {
  color: #fff;
  background:
    radial-gradient(ellipse 45% 130% at 88% -10%, #ffd98a55, transparent 70%),
    radial-gradient(ellipse 40% 110% at 8% 120%, #ff7ac040, transparent 70%),
    repeating-linear-gradient(90deg, #0000 0, #0000001c 1.6rem, #0000 3.2rem),
    linear-gradient(120deg, #3d0f45, #7d1558);
}

.marquee { display: flex; flex-wrap: wrap; align-items: center; justify-content: space-between; gap: 1rem; padding: 1.75rem 2rem; border-radius: calc(var(--radius) * 1.5) }
.marquee h1 { color: inherit; font-size: clamp(1.8rem, 4vw, 2.6rem) }
.marquee hgroup p { color: var(--footlights); font-size: 1.05rem }
.marquee .button { color: #3d0f45; background: var(--footlights); font-weight: 600 }
.tally { display: flex; flex-wrap: wrap; gap: 0.4rem; margin: 0.9rem 0 0 }
.tally span { padding: 0.15rem 0.7rem; border-radius: 1rem; background: #ffffff22 }

/* Each age group's colors. */
.mini { --tint: light-dark(#ffe8d6, #4a2c14); --ink: light-dark(#8a3d05, #ffc9a0) }
.petite { --tint: light-dark(#fde2ef, #4d1d35); --ink: light-dark(#9b1658, #ffb6d8) }
.junior { --tint: light-dark(#d6f3ee, #12403a); --ink: light-dark(#0a5f54, #97e6d8) }
.teen { --tint: light-dark(#deeaff, #1c3358); --ink: light-dark(#1c4ba0, #b0ccff) }
.senior { --tint: light-dark(#ece2ff, #35265a); --ink: light-dark(#5a2ca8, #d2bcff) }
.tinted { color: var(--ink); background: var(--tint) }

/* The three bands are metals, which look the same in the dark. */
.gold { --metal: linear-gradient(135deg, #fff0b3, #f2c23e) }
.silver { --metal: linear-gradient(135deg, #f6f7f9, #c3c9d3) }
.bronze { --metal: linear-gradient(135deg, #f8d9bd, #d99a63) }
.band {
  flex: none;
  padding: 0.15em 0.75em;
  border-radius: 1em;
  color: #33230a;
  background: var(--metal);
  box-shadow: inset 0 0 0 1px #0002;
  font-size: 0.85rem;
  white-space: nowrap;
  print-color-adjust: exact;
}

/* The frame. */
.brand { font-family: var(--font-heading); font-size: 1.15rem }
.me { flex-wrap: nowrap; justify-content: space-between }
.me > a { display: flex; align-items: center; gap: 0.6rem; min-width: 0; color: inherit; text-decoration: none }
.me small { display: block; color: var(--muted-foreground) }

/* Signing in. */
.lobby { display: grid; grid-template-columns: 1fr 1fr; min-height: 100dvh }
.lobby > aside { display: grid; align-content: center; gap: 1rem; padding: 8vw }
.lobby > aside svg { width: 3rem; height: 3rem; color: var(--footlights) }
.lobby > aside strong { font: 700 clamp(2rem, 4.5vw, 3.5rem) / 1.05 var(--font-heading) }
.lobby > aside p { max-width: 24rem; color: var(--footlights); font-size: 1.15rem }
.lobby > main { place-self: center; width: min(26rem, 100%); padding: 1rem }
.lobby h1 { font-size: 1.6rem }
.sign-in { width: 100%; max-width: 24rem; margin-inline: auto }
.signed-out { visibility: hidden }
.sign-in-again { width: 26rem; border: 0; background: none; box-shadow: none }
.sign-in-again[open] { display: grid; gap: 1rem }
.sign-in-again > .row { order: -1 }
.sign-in-again::backdrop { background: var(--background) }
fieldset[name=code] { display: contents }

@media (width < 48rem) {
  .lobby { grid-template: auto 1fr / 1fr }
  .lobby > main { align-self: start }
  .marquee { padding: 1.25rem }
}

@media print {
  .screen-only, .shell > header { display: none }
}
