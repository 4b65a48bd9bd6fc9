# Reviews

## 2027-01-08, at c8f10f8

One small bug, in the layout. None was found in the rules, the reloads or the saved roses.

### What was tried

All of it was on the built page in Chromium. No real phone or speaker was used, and pitch wasn't measured.

- All 18 scenes, all 150 nights and 32 encores, against a separate model written from README.md. Each
  had 22 random moves (notes, Undo, Start over, Hint, reload) and then a win at par. The glasses, floor,
  staff, hints, par, and the roses shown and saved all agreed.
- Reloading, freezing the page and pressing R twice in the middle of a breath. Back to a cached page
  after a win and a change of the sound switch. Two tabs that win together. Storage that's refused,
  full or damaged. Fourteen odd addresses. Keys with Ctrl, in a dialog, and on a disabled button.
- Nineteen sizes of screen, and at three of them, that a tap would land on each glass of every scene
  and night.

### Bugs

1. **On a small phone held sideways, the keys are off the screen, and there's no side panel.**
   - Input: open `?scene=18` at 568 by 320, which is the ticket's 320 by 568 phone turned sideways.
   - Right answer: README.md says "On a phone that's held sideways, the surtitle is in the panel beside
     the stage, which leaves the height to the tower." At 600 by 320, the tower, the surtitle and the
     keys are all in view.
   - What it did: the surtitle is above the tower, the bottom shelf with the conductor's glass is out of
     sight, and the keys begin 113 pixels below the screen. Scrolling down to the keys hides the top of
     the tower and the surtitle, so a hint or the reason for a loss can't be read from there. The layout
     is the same at 599 by 320.

### For the owner to decide

- **A hinted win can still earn the third rose.** On `?tour=2&night=17`, press Hint, start C6, and
  reload while she holds it. C6, C5, B5 and G5 then save three roses. README.md allows this, since the
  dropped breath leaves nothing sung, but it also says "never ... even with a reload in the middle of
  the attempt". Should the price last for as long as the tab stays on that night?
- **One bad entry in the save hides every rose, without a word.** With `career` set by hand to
  `{"fewest_breaths":{"Duet":4,"Brindisi":70000}}`, the Program shows 0 of 54, and the next win replaces
  the save. The old text is kept under `career.unread`, but the page doesn't offer it back. No way was
  found for the page to write such a save itself.
- **With all storage refused, Back from a page that's no tower drops the attempt,** though the browser
  had kept the page as it was. Sing F5 in scene 14, open `/icon.svg`, and go Back.
- **The Program can open with no Close button in sight.** Open it on `?tour=3&night=40` at 320 by 568.
  A player on a phone has to scroll up, or tap the thin margin outside it.

## 2027-01-08, second review, at 691d941

Two bugs, both of which lose roses, and only after a crash or a failed save. None was found in the
sound, the previews, the nights or the encores.

### What was tried

It looked where the first review didn't, on the built page in Chromium. No real phone, speaker or
screen reader was used.

- Sound in real time, by touch, at three sample rates. Each glass of scene 18 and of How to play rang
  within a hundredth of a semitone of its name. Undo, Start over, another tower and the switch each
  silenced a held note, and a breath that was left by a link went on after Back.
- Against a new model of the rules: the preview of every note on every opening tower, what README.md
  promises of the 150 nights, and the scenes' advice. Also about 6,500 encores, whose pars were all
  right. None repeated another, a scene or a night.
- A touch screen, which makes the buttons larger: 43 towers won on four sizes of phone, and the Program
  opened on every scene and every night of tour 3. Double taps, a held Enter, the number pad, a win behind
  a dialog, large and wide type, forced colors, and a processor six times slower.
- A crashed tab, a killed browser, storage that fills and then has room again, and a tab that leaves
  just as two tabs save.

### Bugs

1. **If the browser is killed, a win from the last minute can be lost.**
   - Input: in a new profile, win scene 1 (E5), press "Next scene", and win scene 2 (B5, D5). Wait 45
     seconds, end all of the browser's processes with SIGKILL, and start it again on that profile.
   - Right answer: both scenes have three roses. README.md says "A win is saved as its last glass bursts"
     and "Saved roses are never lost", and it names no gap for a crash or a forced quit.
   - What it did: scene 2's result was gone, though the save had shown it before the kill. That happened
     in all six tries with waits of 1 to 45 seconds. It was kept after a wait of 75 seconds, and after an
     ordinary quit.
2. **After one failed save and a win in another tab, a tab saves no more wins, though there's room.**
   - Input: open `?scene=1` in tab A, fill the site's localStorage with another key, and win (E5). Dismiss
     the notice that it couldn't be saved, and remove that key. In tab B, win scene 2 (B5, D5), and close
     it. In tab A, without reloading, choose scene 3 from the Program and win it (D5, C6, G5), and then
     scene 4 (C5, F5, B5). Reload.
   - Right answer: scenes 3 and 4 have three roses each, since they were won while storage worked, and
     "A win is saved as its last glass bursts". Without tab B, the next win does get saved, and scene 1's
     with it.
   - What it did: tab A's Program showed three roses for scenes 1, 3 and 4, and none for scene 2. No new
     notice came. After the reload, only scene 2 had roses.

### For the owner to decide

- **The notice of a failed save covers the controls, and comes only once.** With all storage refused, win
  scene 1 and go on. Until it's dismissed, it covers six of the eight keys at 1280 by 800, and Undo, Start
  over and Hint at 390 by 664. Once it's dismissed, with storage still full, later wins show their roses
  and go unsaved without a word. Should the curtain call say so?
- **The gap that README.md names for two wins at once is real, but hard to hit.** With both saves held to
  the same millisecond, and one tab leaving right after its own, a win was lost in 1 try of 12.
