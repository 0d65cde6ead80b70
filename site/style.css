@import "stet/look";

/* The build works out the page's colors from this one. `stet doc PAGE-PARTS.look` has the other settings, and the classes. */
@palette { color: #3f4fb8; buttons: ink }

/* Each method has a color, which reviewers' screens never use. Green and red are kept for verdicts. */
:root {
  --old: light-dark(#a8500a, #f0a65a);
  --new: light-dark(#3f4fb8, #9fadff);
  --suitable: light-dark(#15733f, #62d294);
  --unsuitable: light-dark(#b3261e, #ff958d);
}
.old { --method: var(--old) }
.new { --method: var(--new) }
.method-card { min-width: 0; border-top: 3px solid var(--method) }

.sign-in { width: 100%; max-width: 24rem; margin-inline: auto }
@media (max-width: 30rem) { .brand { font-size: .82rem } }
/* A stack of toasts would cover the title of the ad that's being judged. */
@media (max-height: 37rem) { .toast[data-kind=info]:has(~ .toast) { display: none } }
.two-lines small { display: block; color: var(--muted-foreground) }
.short-form { max-width: 28rem }
.signed-out { visibility: hidden }
.sign-in-again { width: 26rem; border: 0; background: none; box-shadow: none }
.sign-in-again[open] { display: grid; gap: 1rem }
.sign-in-again > .row { order: -1 }
.sign-in-again::backdrop { background: var(--background) }
