# Reviews

## 2027-01-08, at c8f10f8

One small bug, in the layout. None was found in the rules, the reloads or the saved roses.

### What was tried

All of it was on the built page in Chromium. No real phone or speaker was used, and pitch wasn't measured.

- All 18 scenes, all 150 nights and 32 encores, against a separate model written from README.md. Each
  had 22 random moves (notes, Undo, Start over, Hint, reload) and then a win at par. The glasses, floor,
  staff, hints, par, and the roses shown and saved all agreed.
- Reloading, freezing the page and pressing R twice in the middle of a breath. Back to a cached page
  after a win and a change of the sound switch. Two tabs that win together. Storage that's refused,
  full or damaged. Fourteen odd addresses. Keys with Ctrl, in a dialog, and on a disabled button.
- Nineteen sizes of screen, and at three of them, that a tap would land on each glass of every scene
  and night.

### Bugs

1. **On a small phone held sideways, the keys are off the screen, and there's no side panel.**
   - Input: open `?scene=18` at 568 by 320, which is the ticket's 320 by 568 phone turned sideways.
   - Right answer: README.md says "On a phone that's held sideways, the surtitle is in the panel beside
     the stage, which leaves the height to the tower." At 600 by 320, the tower, the surtitle and the
     keys are all in view.
   - What it did: the surtitle is above the tower, the bottom shelf with the conductor's glass is out of
     sight, and the keys begin 113 pixels below the screen. Scrolling down to the keys hides the top of
     the tower and the surtitle, so a hint or the reason for a loss can't be read from there. The layout
     is the same at 599 by 320.

### For the owner to decide

- **A hinted win can still earn the third rose.** On `?tour=2&night=17`, press Hint, start C6, and
  reload while she holds it. C6, C5, B5 and G5 then save three roses. README.md allows this, since the
  dropped breath leaves nothing sung, but it also says "never ... even with a reload in the middle of
  the attempt". Should the price last for as long as the tab stays on that night?
- **One bad entry in the save hides every rose, without a word.** With `career` set by hand to
  `{"fewest_breaths":{"Duet":4,"Brindisi":70000}}`, the Program shows 0 of 54, and the next win replaces
  the save. The old text is kept under `career.unread`, but the page doesn't offer it back. No way was
  found for the page to write such a save itself.
- **With all storage refused, Back from a page that's no tower drops the attempt,** though the browser
  had kept the page as it was. Sing F5 in scene 14, open `/icon.svg`, and go Back.
- **The Program can open with no Close button in sight.** Open it on `?tour=3&night=40` at 320 by 568.
  A player on a phone has to scroll up, or tap the thin margin outside it.
