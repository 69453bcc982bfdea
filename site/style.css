@import "stet/look";

/* Blueprint blue is the designer's color, and high-visibility yellow is the crew's. */
@palette { color: #1d4ed8; gray: neutral }

:root {
  --radius: 8px;
  --font-size: 15px;
  --night: #111a2e;
  --hi-vis: #fcc419;
  --good: light-dark(#15803d, #4ade80);
  --bad: light-dark(#c81e1e, #f87171);
  --hazard: repeating-linear-gradient(-45deg, var(--hi-vis) 0 8px, var(--night) 8px 16px);
}

/* The frame */
.shell > header, .entrance > header { background: var(--night) }
.brand { white-space: normal; line-height: 1.15; text-wrap: balance }
.brand svg { flex: none; box-sizing: border-box; width: 2rem; height: 2rem; padding: .35rem; border-radius: var(--radius); background: var(--hi-vis); color: var(--night) }
.shell > header nav { background: var(--night) }
.shell > header nav a:is([aria-current], :hover) { background: #ffffff17; color: white }
.shell > header nav [aria-current] svg { color: var(--hi-vis) }
.account { flex-wrap: nowrap; justify-content: space-between }
.account a { display: flex; gap: .6rem; align-items: center; min-width: 0; color: inherit; text-decoration: none; line-height: 1.25 }
.account small { display: block; color: var(--muted-foreground) }
.form-column { max-width: 42rem }
.refused { max-width: 36rem; margin: 4rem auto; padding: 1rem; justify-items: center; text-align: center }
.refused .button { margin-inline: auto }
.list > li { gap: .75rem; align-items: center }
[role=option] { padding-block: .3rem }

/* What someone typed may have no spaces. Only `anywhere` lets a flex or grid item shrink to wrap it. */
body { overflow-wrap: anywhere }
.list small, [role=option] { white-space: normal }

/* A table scrolls in its own frame, and doesn't squeeze its columns. */
table { overflow-wrap: break-word }

/* Text that someone typed, with their line breaks */
.written { white-space: pre-wrap }

/* A table's cell that has a second, smaller line */
.two-lines { display: grid }
.two-lines a { font-weight: 600 }
.two-lines small { color: var(--muted-foreground); font-weight: normal }

/* Options. The fallback is marked with hazard tape wherever it's shown. */
.options { display: grid; grid-template-columns: minmax(0, 1fr); gap: .5rem; margin: 0; padding: 0; border: 0; list-style: none }
.option { position: relative; display: flex; flex-wrap: wrap; gap: .5rem .75rem; align-items: center; margin: 0; padding: .85rem 1rem .85rem 1.25rem; border: 1px solid var(--border); border-radius: var(--radius); background: var(--card); overflow: hidden }
.option.fallback::before { content: ""; position: absolute; inset: 0 auto 0 0; width: 7px; background: var(--hazard) }
.option.chosen, label.option:has(:checked) { border-color: var(--primary); outline: 1px solid var(--primary); background: color-mix(in srgb, var(--primary) 6%, var(--card)) }
.option-text { flex: 1 1 11rem; min-width: 0; font-weight: 500 }
.letter { display: grid; flex: none; place-items: center; width: 1.75rem; height: 1.75rem; border-radius: 6px; background: color-mix(in srgb, currentColor 8%, transparent); font-weight: 700 }
.badge.hi-vis { border-color: transparent; background: var(--hi-vis); color: var(--night) }

button.go-ahead { background: var(--hi-vis); color: var(--night); font-weight: 600 }
button.go-ahead:hover { background: color-mix(in srgb, var(--hi-vis) 88%, black) }

/* Banners, which say what has been decided */
.banner { --mood: var(--muted-foreground); display: flex; gap: .85rem; padding: 1rem; border: 1px solid color-mix(in srgb, var(--mood) 35%, transparent); border-radius: var(--radius); background: color-mix(in srgb, var(--mood) 9%, var(--card)) }
.banner.good { --mood: var(--good) }
.banner.caution { --mood: light-dark(#c27c04, var(--hi-vis)) }
.banner.bad { --mood: var(--bad) }
.banner > svg { flex: none; width: 1.4rem; height: 1.4rem; color: var(--mood) }
.banner > div { display: grid; gap: .25rem; justify-items: start }
.banner :is(h2, p) { margin: 0 }
.banner h2 { font-size: 1.0625rem }
.banner button { margin-top: .5rem; background: var(--foreground); color: var(--background) }
.banner .remark { margin-top: .4rem; padding-inline-start: .75rem; border-inline-start: 3px solid var(--mood); font-style: italic }

/* Signing in */
.entrance { display: grid; min-height: 100dvh; grid-template-rows: auto 1fr }
.entrance > header { display: grid; gap: 1rem; align-content: center; padding: clamp(1.5rem, 5vw, 5rem); background: var(--hazard) bottom / 100% 12px no-repeat, var(--night) }
.entrance > header p { margin: 0 }
.entrance .brand { display: flex; gap: .5rem; align-items: center; font-weight: 650 }
.entrance .motto { font-size: clamp(1.25rem, 2.8vw, 2.6rem); font-weight: 700; line-height: 1.15; letter-spacing: -.02em }
.entrance .motto > * { display: block }
.entrance .motto em { font-style: normal; color: var(--hi-vis) }
@media (min-width: 52rem) {
  .entrance { grid-template: 1fr / 1fr 1fr }
  .entrance > main { align-self: center }
}

.sign-in { width: 100%; max-width: 24rem; margin-inline: auto }
.signed-out { visibility: hidden }
.sign-in-again { width: 26rem; border: 0; background: none; box-shadow: none }
.sign-in-again[open] { display: grid; gap: 1rem }
.sign-in-again > .row { order: -1 }
.sign-in-again::backdrop { background: var(--background) }
fieldset[name=code] { display: contents }
