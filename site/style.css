@import "stet/look";

/* Blueprint blue is the designer's color, and high-visibility yellow is the crew's. */
@palette { color: #1d4ed8; gray: cool }

:root {
  --radius: 8px;
  --night: #111a2e;
  --hi-vis: #fcc419;
  --hazard: repeating-linear-gradient(-45deg, var(--hi-vis) 0 8px, var(--night) 8px 16px);
}

/* The frame */
.shell > header, .entrance > header { background: var(--night) }
.brand { white-space: normal; line-height: 1.15 }
.brand svg { flex: none; color: var(--hi-vis) }
.shell > header nav [aria-current] svg { color: var(--hi-vis) }
.account { flex-wrap: nowrap; justify-content: space-between }
.account a { display: flex; gap: .6rem; align-items: center; min-width: 0; color: inherit; text-decoration: none; line-height: 1.25 }
.account small { display: block; color: var(--muted-foreground) }
.form-column { max-width: 42rem }
main { overflow-wrap: break-word }

/* Signing in */
.entrance { display: grid; min-height: 100dvh; grid-template-rows: auto 1fr }
.entrance > header { display: grid; gap: 1rem; align-content: center; padding: clamp(1.5rem, 5vw, 5rem); background: var(--hazard) bottom / 100% 12px no-repeat, var(--night) }
.entrance .brand { display: flex; gap: .5rem; align-items: center; font-weight: 650 }
.entrance .motto { font-size: clamp(1.25rem, 3.2vw, 2.6rem); font-weight: 700; line-height: 1.15; letter-spacing: -.02em }
.entrance .motto em { display: block; font-style: normal; color: var(--hi-vis) }
@media (min-width: 52rem) {
  .entrance { grid-template: 1fr / 1fr 1fr }
  .entrance > main { align-self: center }
}

.sign-in { width: 100%; max-width: 24rem; margin-inline: auto }
.signed-out { visibility: hidden }
.sign-in-again { width: 26rem; border: 0; background: none; box-shadow: none }
.sign-in-again[open] { display: grid; gap: 1rem }
.sign-in-again > .row { order: -1 }
.sign-in-again::backdrop { background: var(--background) }
fieldset[name=code] { display: contents }
