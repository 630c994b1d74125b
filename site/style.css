@import "stet/look";

/* The build works out the page's colors from this one. `stet doc PAGE-PARTS.look` has the other settings, and the classes. */
@palette { color: #1d6b4f; gray: warm }

:root { --font-heading: "Iowan Old Style", Charter, Georgia, "Liberation Serif", serif; --radius: 10px }

.account-link { display: flex; align-items: center; gap: .5rem; color: inherit; text-decoration: none }

.sign-in { width: 100%; max-width: 24rem; margin-inline: auto }
.signed-out { visibility: hidden }
.sign-in-again { width: 26rem; border: 0; background: none; box-shadow: none }
.sign-in-again[open] { display: grid; gap: 1rem }
.sign-in-again > .row { order: -1 }
.sign-in-again::backdrop { background: var(--background) }
fieldset[name=code] { display: contents }

.field-pair { display: grid; gap: 1rem; grid-template-columns: repeat(auto-fit, minmax(min(14rem, 100%), 1fr)) }

/* A wide column of figures, and a narrow one to act in. */
.workbench { display: grid; gap: 1.5rem; align-items: start; grid-template-columns: minmax(0, 1fr) }
main { overflow-wrap: break-word }

@media (min-width: 56rem) {
  .workbench { grid-template-columns: 22rem minmax(0, 1fr) }
}

.advice { display: flex; flex-wrap: wrap; align-items: center; justify-content: space-between; gap: .5rem }

blockquote.message {
  margin: .25rem 0;
  padding: .5rem .75rem;
  border: 0;
  border-radius: var(--radius);
  background: var(--muted);
  color: inherit;
  white-space: pre-line;
  overflow-wrap: anywhere;
}

.under { display: block; color: var(--muted-foreground); font-weight: 400 }
.count { margin-inline-start: .4em; padding: 0 .45em; border-radius: 1em; background: #f3cf7a; color: #3b2c05; font-size: .85em; font-weight: 700 }
