@import "stet/look";
@import "./picture.css";
@import "./steady.css";

@palette { color: #c8452a; gray: warm }

:root {
  --radius: 12px;
  --font-size: 15px;
  --font-heading: "Iowan Old Style", "Palatino Linotype", Palatino, Georgia, serif;
  --paper: light-dark(#f7eedc, #1a2526);
  --sheet: light-dark(#fffcf4, #243233);
  --rule: light-dark(#e4d5b7, #3a4c4d);
  --ink: #26302f;
  --good: light-dark(#2c7549, #7fd19f);
  --bad: light-dark(#bf2e1c, #ff9483);
}

html, body { background: var(--paper) }

.page {
  display: grid;
  grid-template-rows: auto minmax(0, 1fr);
  gap: 0.5rem;
  height: 100dvh;
  min-height: 36rem;
  max-height: 64rem;
  max-width: 78rem;
  margin: 0 auto;
  padding: 1rem 1.5rem;
}

.masthead { display: flex; align-items: center; gap: 0.25rem }
.masthead h1 { margin: 0 auto 0 0; font-size: 1.75rem; letter-spacing: -0.01em }
.masthead em { color: var(--primary-text) }

main { display: grid; grid-template-columns: minmax(0, 1fr) min(27.5rem, 40%); gap: 1.5rem }
.workshop { display: grid; grid-template-rows: minmax(0, 1fr) auto; gap: 0.5rem; min-height: 0 }
aside { display: flex; flex-direction: column; gap: 0.75rem; min-height: 0; padding-top: clamp(0px, 20dvh - 7rem, 4rem) }
/* A button that has colours of its own keeps them, as do those on Stet's notices. */
button:not(.primary, .danger, .ghost, .plain, [role=tab], :where(.designer li *, #notices *)) {
  border: 1px solid var(--rule);
  background: var(--sheet);

  &:enabled:hover { border-color: var(--muted-foreground) }
}

/* The toolbar */
.toolbar { display: flex; flex-wrap: wrap; justify-content: center; gap: 0.4rem 1.5rem }
.toolbar [role=group] { display: flex; gap: 0.35rem }
.advice { flex-basis: 100%; margin: 0; color: var(--muted-foreground); text-align: center }
.advice.refused { color: var(--bad); font-weight: 600 }

/* The recipe card */
.recipe {
  --row-border: 1px;
  min-height: 0;
  overflow-y: auto;
  padding: 1.1rem 1.25rem 0.6rem;
  border: 1px solid var(--rule);
  border-top: 6px solid var(--primary);
  border-radius: var(--radius);
  background: var(--sheet);
  box-shadow: 0 8px 24px -14px #0006;
}
.recipe hgroup p { margin: 0; font-size: 0.75rem; font-weight: 600; letter-spacing: 0.1em; text-transform: uppercase }
.recipe h2 { margin: 0; font-family: var(--font-heading); font-size: 1.75rem }
.recipe .tip { margin: 0.4rem 0 0.8rem; color: var(--muted-foreground) }
.recipe ol { margin: 0; padding: 0; list-style: none }
.recipe li { margin: 0; border-top: var(--row-border) dashed var(--rule) }

/* A step's ground sticks out on both sides of its list, so that its words line up with the card's. */
.step, .step-gauge {
  --overhang: 0.5rem;
  display: grid;
  grid-template-columns: auto 1fr;
  gap: 0.15rem 0.7rem;
  width: calc(100% + 2 * var(--overhang));
  margin: 0.15rem calc(-1 * var(--overhang));
  padding: 0.4rem var(--overhang);
  border-radius: 8px;
  text-align: start;
  overflow-wrap: anywhere;
}
.step-gauge, .step-numbers { display: none }
.step:hover, .step[aria-pressed=true] { background: color-mix(in oklab, var(--rule) 35%, transparent) }
.step[aria-pressed=true] { box-shadow: inset 0 0 0 2px var(--rule) }
.step-number {
  display: grid;
  grid-row: span 2;
  place-items: center;
  width: 1.7rem;
  height: 1.7rem;
  border: 2px solid var(--rule);
  border-radius: 50%;
  font-weight: 700;
}
[data-progress=doing] .step-number, .step-number[data-progress=doing] { border-color: var(--primary); background: var(--primary); color: var(--primary-foreground) }
[data-progress=done] .step-number, .step-number[data-progress=done] { border-color: var(--good); color: var(--good) }
[data-progress=blocked] .step-number, .step-number[data-progress=blocked] { border-color: var(--bad); color: var(--bad) }
.needs { color: var(--muted-foreground); font-size: 0.85rem; line-height: 1.85 }
.unit-chip {
  padding: 0.12rem 0.5rem 0.16rem 0.35rem;
  border-radius: 1rem;
  background: var(--paint);
  color: var(--ink);
  font-weight: 600;
  white-space: nowrap;
}
.unit-chip svg { display: inline; width: 1em; height: 1em; margin-right: 0.2em; vertical-align: -0.12em }

/* The draft's card */
.designer [role=tabpanel] { padding: 0.6rem 0 0.3rem }
.spans { display: flex; gap: 0.75rem }
.spans > div { display: flex; align-items: center; gap: 0.25rem; border: 1px solid var(--rule); border-radius: var(--radius); white-space: nowrap }
.designer > header { margin-bottom: 0.4rem }
.designer input[aria-label=Title] { width: 100%; min-width: 0; margin-top: 0.3rem; font-family: var(--font-heading); font-size: 1.1rem }
.designer ul { margin-bottom: 0.5rem }
.step-row { display: flex; flex: 1; align-items: center; min-width: 0 }
.step-row .step { flex: 1; width: auto; margin-inline: 0 }
.step-form fieldset { display: flex; flex-flow: row wrap; gap: 0.5rem 1rem }
.choices { display: flex; flex-wrap: wrap; gap: 0.3rem }
.choices button { display: flex; align-items: center; gap: 0.25rem; padding: 0.3rem 0.35rem; border: 1px dashed var(--rule); border-radius: 1.2rem; font-size: 0.85rem }
.choices [aria-pressed=true] { border: 1px solid var(--good); color: var(--good) }
.choices [aria-pressed=false] .unit-chip { background: none; color: var(--muted-foreground) }

/* The Cook button and its report */
/* The report comes below the buttons, or above them on a phone, so that they never move. */
.verdict { display: flex; flex-direction: column-reverse }
.verdict-buttons { display: flex; gap: 0.5rem }
.verdict-buttons button { flex: 1; min-height: 3rem; font-size: 1.1rem; font-weight: 600 }
/* Beside the offer a label may take two lines, so that the buttons stay in one row that's no taller. */
.verdict-buttons:has(.carry-on) button { padding: 0 0.3rem; font-size: 0.95rem; line-height: 1.15; white-space: normal }
.verdict-buttons:has(.carry-on + button) svg { display: none }
.report {
  margin: 0.6rem 0;
  padding: 0.65rem 1rem;
  border: 1px solid var(--tone);
  border-radius: var(--radius);
  background: color-mix(in oklab, var(--tone) 9%, var(--sheet));
}
.report strong { color: var(--tone) }
.report p { margin: 0.15rem 0 0 }
.report.blocked { --tone: var(--bad) }
/* :where lets a phone's rule for every report override this one. */
.report:where(.served) { --tone: var(--good); display: grid; grid-template-columns: auto 1fr; align-items: center; column-gap: 0.9rem }
.report .plate { grid-row: span 2; animation: serve 0.6s ease-out }
@keyframes serve { from { scale: 0.2; rotate: -200deg } }

.plate {
  display: grid;
  place-items: center;
  width: 3.6rem;
  height: 3.6rem;
  border: 5px double #3d7a7c;
  border-radius: 50%;
  background: #fff;
  color: #b8431f;
  font-size: 1.6rem;
}
:is(.starred, [data-medal=starred]) .plate { border-color: #d9a016; background: #fff6d9 }
[data-medal=unserved] .plate { border-color: var(--rule); background: none; color: var(--muted-foreground) }

/* Dialogs */
dialog { background: var(--sheet) }
dialog > header { display: flex; align-items: center; justify-content: space-between }
dialog h2 { margin: 0; font-family: var(--font-heading); font-size: 1.6rem }
dialog.menu { width: 50rem; max-width: calc(100vw - 1.5rem) }
dialog.help { width: 50rem; max-width: calc(100vw - 1.5rem) }
.link-dialog textarea { display: block; width: 100%; height: 7rem; margin-block: 0.75rem; font-size: 0.8rem; word-break: break-all }
.help .columns { --column-width: 14rem; --gap: 2rem }
.help :is(p, li) { margin: 0 0 0.6rem }
.tally { color: var(--muted-foreground); font-variant-numeric: tabular-nums }
.menu ol { display: grid; grid-template-columns: repeat(auto-fill, minmax(8.2rem, 1fr)); gap: 0.5rem; padding: 0; list-style: none }
.menu li { margin: 0 }
.own li { display: grid; grid-template: 1fr auto / minmax(0, 1fr); text-align: center }
.choice, .report, h2 { overflow-wrap: anywhere }
.designing { margin-block: 0.75rem }
.designing button { height: auto; max-width: 100%; white-space: normal; overflow-wrap: anywhere }
.choice {
  display: grid;
  justify-items: center;
  gap: 0.25rem;
  width: 100%;
  height: 100%;
  padding: 0.9rem 0.3rem;
  border: 1px solid var(--rule);
  border-radius: var(--radius);
  font-size: 0.9rem;
  text-align: center;
}
.choice:hover { background: var(--paper) }
.choice[aria-current] { border-color: var(--primary); background: var(--paper) }
.choice small { display: flex; align-items: center; gap: 0.25rem; color: var(--muted-foreground) }
.choice small svg { color: #c48a06; fill: #f4c552 }

@media (prefers-reduced-motion: reduce) {
  .report .plate { animation: none }
}

/* On a narrow screen the recipe goes below the kitchen, which shrinks until there's room for a step.
   Once the kitchen is as small as it may be, the report gives way, and after that the page scrolls. */
@media (max-width: 52rem) {
  /* Flex items share a shortfall in proportion to their shrink factors, and can't be told to take
     turns. One with this factor takes all but a sliver of it, until it's down to its least size. */
  :root { --shrinks-first: 1000000 }

  /* The page is one column */
  .page { grid-template-columns: minmax(0, 1fr); max-height: none; gap: 0; padding: 0.4rem 0.75rem 0 }
  main { display: flex; flex-direction: column; gap: 0.2rem }
  aside, .workshop { display: contents }
  #board { flex: 0 var(--shrinks-first) auto; height: auto; max-height: max(62dvh, 16rem) }

  /* The masthead and the toolbar */
  .masthead { gap: 0 }
  .masthead h1 { font-size: 1.15rem }
  .masthead > button { height: 2.5rem; min-height: 0; padding-inline: 0.55rem; font-size: 0.9rem }
  .toolbar, .toolbar [role=group] { column-gap: 0.15rem; row-gap: 0.2rem }
  .toolbar button { gap: 0.25rem; height: 2.5rem; min-height: 0; padding-inline: 0.45rem; font-size: 0.9rem }
  .masthead .icon, .toolbar .icon { width: 2.2rem; min-width: 0; padding: 0 }
  .advice { font-size: 0.8rem }

  /* The recipe card */
  .recipe { display: grid; flex: 1 0 auto; grid-template: auto 1fr / minmax(0, 1fr); padding: 0.2rem 0 0; border-top-width: 3px; font-size: 0.9rem }
  .recipe > header { display: flex; align-items: center; justify-content: space-between; gap: 0.4rem; padding: 0 0.4rem 0.2rem 0.7rem }
  .recipe hgroup { min-width: 0; gap: 0 }
  .recipe hgroup p { font-size: 0.6rem; line-height: 1.2; white-space: nowrap }
  .recipe h2 { overflow: hidden; font-size: 1.1rem; line-height: 1.2; text-overflow: ellipsis; white-space: nowrap }
  .recipe .tip { order: 1 }
  .step-numbers { display: flex; gap: 0.15rem }
  .step-numbers button { width: 2rem; height: 2rem }
  .step-numbers [aria-pressed=true] { box-shadow: inset 0 0 0 2px currentColor }

  /* Its steps. A gauge is an unseen copy of a step, which keeps the card tall enough for it (see
     Scroller in recipe.stet). The two have to wrap alike, so they share every rule for what's inside
     them, and the gauge's margins are worked out from what lies round the step. */
  .scroller { --list-padding: 0.6rem; display: grid; grid-template-columns: minmax(0, 1fr) }
  .scroller > * { grid-area: 1 / 1 }
  .scrolled { display: flex; flex-direction: column; contain: size; overflow-y: auto; padding-inline: var(--list-padding); scrollbar-width: thin }
  .step, .step-gauge { margin-block: 0; padding-block: 0.25rem; gap: 0 0.5rem; font-size: inherit; line-height: 1.3 }
  .step-gauge { display: grid; visibility: hidden; width: auto; margin: var(--row-border) calc(var(--list-padding) - var(--overhang)) }
  .needs { font-size: 0.75rem; line-height: 1.75 }

  /* The draft's card */
  .designer { grid-template-rows: auto auto 1fr }
  .designer > header { margin: 0 }
  .designer hgroup, .designer input:focus ~ .step-numbers { display: none }
  .designer [role=tablist] { padding-inline: 0.7rem }
  .designer :is([role=tab], header input[aria-label=Title]) { height: 2.2rem; min-height: 0; margin-top: 0; padding-block: 0 }

  /* Its steps have no overhang, and each is in a row with a border. The handle and the pencil lie
     over a step's top corners and take none of its width, so that its doors get all of that. Only
     the number and the words make way for them. */
  .designer .scroller { --rows-padding: 0.3rem; --handle: 2rem; --pencil: 2.5rem; min-height: 8rem }
  .designer .scrolled:has(.step-row) { padding-inline: var(--rows-padding) }
  .designer li { gap: 0; padding: 0; border-inline-width: var(--row-border) }
  .designer .step-gauge { margin-inline: calc(var(--rows-padding) + var(--row-border)) }
  .designer li button:not(.step) { position: relative; align-self: start; width: var(--handle); min-width: 0; height: 2rem; min-height: 0; margin-inline: 0 calc(-1 * var(--handle)) }
  .designer li .step-row button.icon { width: var(--pencil); margin-inline: calc(-1 * var(--pencil)) 0 }
  .designer :is(.step, .step-gauge) {
    padding: 0.15rem 0.4rem;
    column-gap: 0.35rem;
    line-height: 1.15;

    .step-number { grid-row: auto; margin-inline-start: calc(var(--handle) - 0.4rem) }
    strong { align-self: center; margin-inline-end: calc(var(--pencil) - 0.5rem) }
    .needs { grid-column: 1 / -1; line-height: 1.65 }
  }

  /* The buttons stay at the foot of the screen */
  .verdict { position: sticky; bottom: 0; flex-direction: column; margin: 0 -0.75rem; padding: 0.2rem 0.75rem 0.4rem; background: var(--paper) }
  .verdict-buttons button { min-height: 2.75rem }

  /* A report that's squeezed scrolls under its heading, and keeps at least a line of each. */
  .verdict:has(.report) { min-height: 7rem }
  .verdict [role=status] { display: flex; flex-direction: column; min-height: 0 }
  .report {
    position: relative;
    display: flex;
    flex-direction: column;
    align-items: stretch;
    overflow-y: auto;
    margin: 0 0 0.4rem;
    padding: 0 0.75rem;
    font-size: 0.9rem;
    line-height: 1.3;
    scrollbar-width: thin;
  }
  .report strong { position: sticky; top: 0; min-height: 1.5rem; overflow-y: auto; padding-top: 0.35rem; background: inherit }
  .report p { flex-shrink: var(--shrinks-first); min-height: 1.5rem; margin: 0 }
  .report p span { display: block; padding-block: 0.1rem 0.35rem }
  .report.served { padding-left: 3.7rem }
  .report .plate { position: absolute; top: 0.3rem; left: 0.65rem; width: 2.4rem; height: 2.4rem; border-width: 3px; font-size: 1.1rem }
}

/* A page that may scroll anyway has no need to squeeze its report, but it mustn't cover the kitchen. */
@media (max-width: 52rem) and (height < 700px) {
  .verdict { flex: none }
  .report { max-height: 25dvh }
}
