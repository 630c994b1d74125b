@import "stet/look";

/* The build works out the page's colors from this one. */
@palette { color: #1d6b4f; gray: warm }

:root {
  --font-heading: "Iowan Old Style", Charter, Georgia, "Liberation Serif", serif;
  --radius: 10px;
  --gold: #f3cf7a;
}

/* The frame */
main { overflow-wrap: break-word }
main.narrow > form { max-width: none }
.account-link { display: flex; align-items: center; gap: .5rem; color: inherit; text-decoration: none }
.account-link .wide-only { max-width: 12rem; overflow: hidden; text-overflow: ellipsis; white-space: nowrap }
.refusal { width: 100%; max-width: 36rem; margin-inline: auto; padding: 2rem 1rem }

.to-answer {
  margin-inline-start: .4em;
  padding: 0 .45em;
  border-radius: 1em;
  background: var(--gold);
  color: #3b2c05;
  font-size: .85em;
  font-weight: 700;
}

/* Signing in */
.sign-in { width: 100%; max-width: 24rem; margin-inline: auto }
.sign-in button { width: 100% }
.signed-out { visibility: hidden }
.sign-in-again { width: 26rem; border: 0; background: none; box-shadow: none }
.sign-in-again[open] { display: grid; gap: 1rem }
.sign-in-again > .row { order: -1 }
.sign-in-again::backdrop { background: var(--background) }
fieldset[name=code] { display: contents }

/* Parts that several screens use */
.field-pair { display: grid; gap: 1rem; grid-template-columns: repeat(auto-fit, minmax(min(18rem, 100%), 1fr)) }
.advice { display: flex; flex-wrap: wrap; align-items: center; justify-content: space-between; gap: .5rem }
.stats { margin-bottom: 1.5rem }
.under { display: block; color: var(--muted-foreground); font-weight: 400 }

blockquote.message {
  margin: .25rem 0;
  padding: .5rem .75rem;
  border: 0;
  border-radius: var(--radius);
  background: var(--muted);
  color: inherit;
  white-space: pre-line;
  overflow-wrap: anywhere;
}

/* An offer has a narrow column to act in, and a wide one for its figures. */
.workbench { display: grid; gap: 1.5rem; align-items: start; grid-template-columns: minmax(0, 1fr) }
.next-step { --gap: .75rem }
.next-step > button, .decision [role=tabpanel] > button { width: 100%; min-height: 2.5rem }
.decision .advice { margin-bottom: 0 }
.rivals .warning { color: var(--foreground); font-weight: 600 }

/* The look keeps each of these to one line, which cuts it off. */
.list small, .mail-link { white-space: normal; overflow-wrap: anywhere }
.mail-link { flex-shrink: 1; height: auto }
.workbench footer > button { flex-basis: auto; height: auto; white-space: normal; overflow-wrap: anywhere }

@media (min-width: 56rem) {
  .workbench { grid-template-columns: 22rem minmax(0, 1fr) }
}

/* This leaves room for staff's five links. */
@media (max-width: 64rem) {
  .account-link .wide-only { display: none }
}

@media (max-width: 30rem) {
  [role=tablist] { column-gap: .75rem }
}
