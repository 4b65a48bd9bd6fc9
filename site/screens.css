/*
 * Every rule that depends on the screen's size. A view's own sheet has its look on a laptop, and
 * each layout here changes that. They overlap, and a later one wins. Sizes are in pixels.
 *
 *   Layout            Screens                                  What changes
 *   Upright           at least as high as wide                 The tower takes more of the width.
 *   Stacked           up to 900 wide, or 520 high              The keys go above the staff and moves.
 *   Small keys        up to 700 wide, or 700 high              The keys are lower.
 *   Phone             up to 700 wide, or 520 high              The cast stands in front of the tower.
 *   Low               up to 520 high                           The curtain call is smaller.
 *   Sideways          up to 520 high, from 568 wide            The controls go in a panel at the side.
 *   Tall sideways     the same, from 320 high                  The menu goes under the titles.
 *   Lowest            up to 319 high                           The menu loses its words.
 *   Narrow Program    up to 860 wide, and again at 560         The nights, and then the tabs, fold.
 *
 * Stet's look also hides whatever is `wide-only`, up to 48rem wide.
 *
 * These numbers have to change together:
 * - Every 520, since Sideways builds on Stacked, Phone and Low.
 * - Both 568s, and 320 with 319. README.md and stage.tests give 568 and 520 too.
 * - The three variables below, and the size of the surtitle's type. The surtitle has to end inside
 *   its room, and the curtain call's review has to begin below it.
 *
 * This sheet comes before the views' own, so its selectors start at `main`, or at `body`, to
 * outweigh theirs.
 */

/* The surtitle's top and the review's are measured from the top of the stage. */
:root { --surtitle-top: 0.9rem; --surtitle-room: 4.5rem; --review-top: 5rem; }

/* Upright */
@media (orientation: portrait) {
  main .stage { grid-template-columns: 17% 64% 17%; }
}

/* Stacked */
@media (max-width: 900px), (max-height: 520px) {
  main > header { grid-template-columns: 1fr auto; padding: 0.4rem 0.25rem 0.4rem 0.75rem; }
  main > header h1 { font-size: 0.95rem; }
  main > header h2 { grid-row: 2; gap: 0 0.4rem; font-size: 0.95rem; }
  main > header h2 small { font-size: 0.75rem; }
  main > header nav { grid-area: 1 / 2 / 3; }

  main > footer { grid-template-columns: 1fr auto; column-gap: 0.25rem; padding: 0.5rem; }
  main .keyboard { grid-area: 1 / 1 / 2 / 3; }
  main .score svg { height: 2.5rem; }
  main .score figcaption { font-size: 0.95rem; }
  main .moves button { min-width: 3.25rem; padding: 0.4rem; font-size: 0.8rem; }

  /* On tour, the price of a hint adds a line. The gaps make room, so the smallest screens still fit. */
  main > footer:has(#price) { row-gap: 0.5rem; padding-bottom: 0.15rem; }
}

/* Small keys */
@media (max-width: 700px), (max-height: 700px) {
  main .key { height: 4rem; }
  main .key .name { padding: 0; font-size: 1.2rem; }
  main .dots { gap: 2px; padding-top: 0.4rem; }
  main .dots i { width: 7px; height: 7px; }
  main .dots .conductors { width: 16px; }
}

/* Phone */
@media (max-width: 700px), (max-height: 520px) {
  /* The room has to take three lines of advice, or two of news and two of a tap. */
  :root { --surtitle-top: 0.4rem; --surtitle-room: 4.75rem; }
  main .news { padding-inline: 0.25rem; }
  main .surtitle { padding: 0.35rem 0.5rem; font-size: 0.98rem; line-height: 1.15; }
  main .surtitle.both { padding-block: 0.2rem; font-size: 0.82rem; }

  main .stage {
    grid-template:
      ". . ." var(--surtitle-room)
      "center center center" minmax(0, 1fr)
      "left tally right" 4rem
      / 4.5rem minmax(0, 1fr) 4.5rem;
  }

  main .boards { height: 5.25rem; }
  main .curtain, main .curtain.right { bottom: 4.5rem; width: 9%; }
  main .wing svg { bottom: 0.3rem; max-height: 120%; }
  main .tally { max-width: 11rem; font-size: 0.75rem; text-align: center; }
}

/* Low */
@media (max-height: 520px) {
  :root { --review-top: 4rem; }
  main .review { padding: 0.5rem 0.5rem 0.7rem; font-size: 0.9rem; text-align: center; }
  main .review .roses { font-size: 1.4rem; }
  main .review h2 { font-size: 1.6rem; }
}

/* Sideways */
@media (max-height: 520px) and (min-width: 568px) {
  /* The surtitle's room is in the panel, so the tower and the review have the stage's whole height. */
  :root { --surtitle-top: 0rem; --surtitle-room: 4.5rem; --review-top: 0rem; }
  body main { grid-template: auto minmax(var(--surtitle-room), 1fr) auto / minmax(0, 1fr) 21rem; }
  main .news { grid-area: 2 / 2; align-self: center; padding-inline: 0.5rem; }

  /* On the narrowest stage, the cast steps aside for the tally. */
  body main .stage {
    --wing: clamp(2.5rem, 100% - 12rem, 4.5rem);
    grid-area: 1 / 1 / 4;
    grid-template-rows: 0.5rem minmax(0, 1fr) 3.25rem;
    grid-template-columns: var(--wing) minmax(0, 1fr) var(--wing);
  }

  main .valance { height: 0.9rem; background-size: 4rem 100%; }
  main .boards { height: 4.5rem; }
  main .curtain, main .curtain.right { bottom: 3.75rem; }
  main .wing svg { max-height: 100%; }

  main .curtain-call { place-items: center; }
  main .review .row { flex-wrap: nowrap; }
  main .review button { padding-inline: 0.5rem; }
}

/* Tall sideways */
@media (min-height: 320px) and (max-height: 520px) and (min-width: 568px) {
  main > header { grid-template-columns: 1fr; justify-items: center; }
  main > header h2, main > header nav { grid-area: auto; }
}

/* Lowest. The menu stays beside the titles, to leave room for the surtitle. */
@media (max-height: 319px) {
  main > header { padding-block: 0.2rem; }
  main > header .wide-only { display: none; }
}

/* Narrow Program */
@media (max-width: 860px) {
  main .nights .entry { flex-direction: column; justify-content: center; gap: 0; min-height: 2.75rem; padding: 0.2rem 0; }
  main .nights .roses { font-size: 0.75rem; }
}

@media (max-width: 560px) {
  main .parts [role="tablist"] { grid-template-columns: repeat(2, 1fr); }
}
