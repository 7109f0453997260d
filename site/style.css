@import "stet/look";

/* Navy is for the frame and the buttons, which leaves green, amber and red to mean something. */
@palette { color: #1f3f73 }

:root {
  --radius: 0.5rem;
  --navy: #14233d;
  --ember: #ff7a45;
  --valid: light-dark(#177245, #5fd394);
  --ending: light-dark(#9a5700, #f5b94f);
  --valid-fill: light-dark(#2f9e66, #3fae76);
  --ending-fill: light-dark(#eda93a, #d99a30);
  --ended: light-dark(#b4232a, #ff8d8d);
}

/* The frame */
@media print { .shell > header { display: none } }
.shell > header { background: var(--navy); color: var(--foreground) }
.shell > header nav { background: var(--navy) }
.shell > header nav a { color: #c3cee0 }
.shell > header nav a:hover { background: #ffffff14 }
.shell > header nav a[aria-current] { background: #ffffff1f; color: white }
.shell > header nav a[aria-current] svg { color: var(--ember) }
.brand svg { background: #c8321f; color: white }
.account { flex-wrap: nowrap; justify-content: space-between }
.account a { display: flex; align-items: center; gap: 0.6rem; min-width: 0; color: inherit; text-decoration: none }
.account small { display: block; color: var(--muted-foreground); text-transform: capitalize }

/* Forms */
dialog { white-space: normal; text-align: start }  /* One in a table would inherit its cell's. */
.form-card { max-width: 30rem }
.field-pair { display: grid; grid-template-columns: 1fr 1fr; gap: 1rem; align-items: start }
.labeled { display: grid; gap: 0.4rem }
.date-picker { display: flex; flex-wrap: wrap; gap: 1rem 2rem }
.date-picker > :last-child { flex: 1 1 14rem }

/* Totals and marks */
main > .alert, .seats-taken { max-width: none }
:is(.alert, .card) + :is(.stats, .seats-taken) { margin-top: 1.75rem }
.list small { white-space: normal }
.stats .ready dd:first-of-type { color: var(--valid) }
.stats .needs_retake dd:first-of-type { color: var(--ending) }
@media (width > 48rem) { .readiness tr > :not(:first-child, :last-child) { padding-inline: 0.45rem } }
.mark { display: inline-flex; align-items: center; gap: 0.4em; white-space: nowrap; vertical-align: middle }
.mark.valid svg { color: var(--valid) }
.mark.ending { color: var(--ending); font-weight: 600 }
.mark.ended { color: var(--ended); font-weight: 600 }
.mark.late { color: var(--ending); font-weight: 600; white-space: normal }
.mark.missing { color: var(--muted-foreground) }
.two-lines { display: grid; gap: 0.1rem; padding-block: 0.25rem }
.badges { display: inline-flex; gap: 0.35rem }
a.name { color: inherit; font-weight: 600; text-decoration: none }
a.name:hover { text-decoration: underline }
.contact { display: flex; flex-wrap: wrap; gap: 0.25rem 1.25rem }
.contact a { display: inline-flex; align-items: center; gap: 0.4em; text-decoration: none }

/* Signing in */
.porch { display: grid; grid-template-columns: 1fr 1fr; min-height: 100dvh }
.porch > header { display: grid; align-content: center; gap: 1rem; padding: 2rem 12%; background: var(--navy); color: white }
.porch > header svg { width: 3.5rem; height: 3.5rem; color: var(--ember) }
.porch > header strong { font-size: clamp(1.75rem, 4vw, 3rem); line-height: 1.1; letter-spacing: -0.02em; text-wrap: balance }
.porch > header p { max-width: 26rem; font-size: 1.1rem; color: #c3cee0 }
.porch > main { place-self: center; width: min(24rem, 100% - 2rem); padding-block: 2rem }
@media (width < 48rem) { .porch { grid-template: auto 1fr / 1fr } }
.sign-in { width: 100%; max-width: 24rem; margin-inline: auto }
.signed-out { visibility: hidden }
.sign-in-again { width: 26rem; border: 0; background: none; box-shadow: none }
.sign-in-again[open] { display: grid; gap: 1rem }
.sign-in-again > .row { order: -1 }
.sign-in-again::backdrop { background: var(--background) }
