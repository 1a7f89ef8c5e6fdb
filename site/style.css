@import "stet/look";

@palette { color: #27477a; gray: warm }

/* Indigo is for someone who was commended, and gold for someone whom others passed points to.
   Vermilion is the ink of a department head's seal. */
:root {
  --font-heading: "Hiragino Mincho ProN", "Yu Mincho", Georgia, "Liberation Serif", serif;
  --background: light-dark(#fbf9f4, #171614);
  --indigo: light-dark(#27477a, #9db9e8);
  --indigo-wash: light-dark(#e8eef8, #1f2b40);
  --gold: light-dark(#d9a12b, #c99a35);
  --gold-wash: light-dark(#fdf4dc, #33290f);
  --gold-text: light-dark(#7a5200, #f0c96e);
  --vermilion: light-dark(#c23a22, #f2846c);
}

:lang(ja) :is(h1, h2) { letter-spacing: normal; word-break: auto-phrase }
h1, h2, h3, p { overflow-wrap: anywhere }
main.narrow > form { width: 100%; max-width: none }
form.card > footer { margin-block-start: 0 }
.stats { grid-template-columns: repeat(2, 1fr); padding-block: 0.5rem 1rem }
@media (min-width: 56rem) { .stats { grid-template-columns: repeat(4, 1fr) } }

.brand { display: flex; gap: 0.6rem; align-items: center; font: 700 1.1rem/1.1 var(--font-heading); color: inherit; text-decoration: none }
.brand img { width: 1.75rem; height: 1.75rem }
.language { text-transform: uppercase }
.own-name { max-width: 10rem; overflow: hidden; text-overflow: ellipsis; white-space: nowrap }
.shell > header > .row { --gap: 0; flex-wrap: nowrap }

/* A tablet's top bar has room for the links, but not for the names beside them too. */
@media (max-width: 64rem) { .own-name { display: none } }
@media (40rem <= width <= 56rem) { .shell .brand span { position: absolute; clip-path: inset(50%) } }

/* Something that a person typed, with their line breaks. */
.written { white-space: pre-line }
.person { font-weight: 600; color: inherit; text-decoration: none; overflow-wrap: anywhere }
.person:hover { text-decoration: underline }
.badge.gold { background: var(--gold-wash); color: var(--gold-text); box-shadow: inset 0 0 0 1px var(--gold) }
@media (max-width: 64rem) { .totals th, .totals th * { white-space: normal; line-height: 1.1; text-align: inherit } }
tr:has(.only-through-others) { --row-background: var(--gold-wash) }

.sign-in h2 { font: 700 1.5rem var(--font-heading) }
.sign-in { width: 100%; max-width: 24rem; margin-inline: auto }
.signed-out { visibility: hidden }
.sign-in-again { width: 26rem; border: 0; background: none; box-shadow: none }
.sign-in-again[open] { display: grid; gap: 1rem }
.sign-in-again > .row { order: -1 }
.sign-in-again::backdrop { background: var(--background) }
fieldset[name=code] { display: contents }
input[role=combobox] { width: 100% }

/* A long list of helpers scrolls, so that the question and its buttons stay on a phone's screen. */
dialog.confirm p { white-space: pre-line; max-height: 60dvh; overflow-y: auto }

/* A refusal at the end of a form is scrolled clear of a phone's bottom bar. */
.form-error { scroll-margin-bottom: 5rem }
