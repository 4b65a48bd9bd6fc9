# The Soprano and the Glasses

This is a puzzle game for the browser. A soprano sings one note, and every glass that's tuned to it
bursts. The drink spills into the glasses below, which ring lower as they fill, and any that settles
on her note bursts too. You clear the tower in as few breaths as you can, and spare the conductor's
glass. There are eighteen scenes, three tours of fifty nights, and encores that are made on the spot.

The page synthesizes all its sound. It's written in Stet, whose pages are experimental, and it has
been tried only in Chromium.

## Try it

1. Run `stet run --watch`, and open http://127.0.0.1:8080/?scene=2.
2. Press the B5 key. The surtitle, which is the line above the tower, soon says "B5 shattered 2
   glasses. 3 to go."
3. Press D5. It says "The tower is cleared in 2 breaths!", and the curtain call shows three roses and
   "Bravissima!"

These commands check and ship the page:

    stet prove            # proves the claims
    stet test             # runs the tests, many of which need Chromium
    stet test --scripts   # also runs the scripts in test/
    stet release          # writes the site to site/dist

## The rules

These add to the rules in SPEC.md, and a change has to keep them all. Those in bold must always hold.

### Singing

Press a key on the screen, or 1 to 8, to sing. She sings from C5 to C6, and holds a note until nothing
rings at it. That's one breath. A note that would break nothing is a warm-up, and costs no breath.

- A flute holds 3 measures and rings D6 when it's empty. A cocktail glass holds 4 and starts at B5,
  and a goblet holds 5 and starts at G5. Each measure lowers a glass by one step of C major.
- Drink spills half to each side, and an odd measure drips straight down. It falls until it meets a
  glass or the floor. A full glass overflows in the same way. The glasses themselves don't fall.
- Glasses that burst together are a wave. Pitches are compared once its spill has settled, so a glass
  that's filled past the note survives.
- The attempt is lost if the conductor's glass breaks, or if another goblet fills to B4, below her
  range. **While it's lost, the page says why,** even if she's still holding the note.
- Par is the fewest breaths that clear a tower. It earns three roses, one breath more earns two, and
  any other win earns one.

### Tapping a glass

Tap a glass to hear and read its pitch. Tapping it, or pointing at a key, also previews that note's
first spill. A goblet that would fill to B4 gets a warning sign and "Too low", unless it's the
conductor's.

- A tap's sentence is shown with the news of the breath, such as what it shattered or why it lost. It
  replaces only the opening advice, a hint or a warm-up remark. **The sentence and the news cover no
  glass or button,** and the tower doesn't move for them.
- **The page never names a pitch for a glass that no longer rings at it.** The sentence stays until
  that glass bursts or changes pitch, or until you tap another, sing, ask for a hint, undo, start over
  or change tower.

### Undo and Start over

Undo (U) and Start over (R) are free, and Undo has no limit. **It returns exactly to a position that
the player was in on this tower,** with every measure where it was, and takes away no saved roses.

- Start over, or "Sing it again", is one step that Undo takes back, even after a win or a loss.
  Further Undos go on back through that attempt. A win comes back with the roses that it earned then.
- Start over drops a breath that she's in the middle of, so Undo returns to just before it. If that
  was her first breath, it adds no step.
- With nothing sung, Start over is disabled, and R only ends a warm-up, a hint or a tap's sentence.

### Hints

Hint (H) gives the next note. At a dead end, it gives the fewest breaths to undo before the tower can
be cleared, even over par. It's free except on tour.

- Once Hint has answered on a night, even to say that there's no way, **a later win there never earns
  the third rose.** At par, it's saved as one breath over.
- The opening advice gives that price, and so does a line under Hint for as long as the night is on.
  The curtain call says when it cost a rose, which it does only to a win at par.
- The price lasts through Undo, Start over and a reload that brings back the attempt. It's lifted only
  when the night opens afresh, as "Reloads" describes. That includes a reload that drops her first breath.

### Scenes, nights and encores

| Tour | Glasses, with the conductor's | Par | Waves in the longest breath |
|-|-|-|-|
| 1, The Provinces | 8 to 11 | 3 | 3 or more |
| 2, The Capitals | 12 to 16 | 4 | 4 or more |
| 3, The World | 17 to 21 | 5 | 5 or more |

**Just one sequence of breaths makes a night's par, and none is shorter. It has the long breath in the
table, and averages at least two waves a breath.** No night repeats or mirrors another or a scene. Each
tour has at least five outlines, never the same on two nights running, and none taller or wider than
scene 18.

- Each tower has an address to share, such as `?scene=3`, `?tour=2&night=17` or `?encore=7`. Encores
  run from 0 to 4294967295. An address that names an encore or a scene ignores its tour, even if it's bad.
- **A night's or an encore's address always gives the same tower and par.** An encore depends on
  encore.stet, on the rules, and on the five scenes of 9 to 14 glasses, so a new scene of that size has
  to be kept out of `models`.
- `?tour=2` goes to that tour's first night not yet won, or to night 1 if all are. The bare address,
  like any bad one, goes to the first scene not yet won, then to the first such night, taking the tours
  in order, and to scene 1 once everything is won.
- Scene 18's curtain call offers "Go on tour", which goes where `?tour=1` does. A night's offers "Next
  night", also from night 50 into the next tour, and the last of all offers "Encore!".

The Program is the booklet that lists the towers, none of which is locked. It has a tab for the scenes
and one for each tour, each with its own total of roses. It opens with the current scene or night in
view, and choosing that one only closes it. A tour's nights are one stop for the Tab key, and the
arrows, Home and End move among them.

### Reloads

Each tab keeps a bookmark of the attempt that's under way, even a lost one. A reload brings that back,
and so does loading any address of the same tower. **It gives exactly a position that the player was
in on this tower, in this tab, or else the opening tower. Every breath that led there still counts.**

- Nothing is replayed or sounded, and the surtitle gives the news of the last breath. Undo goes back
  to the opening tower, and earlier attempts are gone.
- A breath that she was in the middle of is dropped. If it had already saved a win, the roses stay.
- A tower opens afresh if it stands won or has nothing sung, or if its bookmark wasn't kept or can't be
  used. It also does after a visit to another tower, even if you return by Back.
- A new tab starts afresh. "Duplicate tab" copies the bookmark, and the two go their own ways from there.
- With all storage refused, leaving the page may drop the attempt.

### Saved roses

The browser keeps each scene's and night's best result, from the moment that its last glass bursts.
An encore's roses are shown, but aren't kept.

- **Saved roses are never lost, lowered or credited to another tower,** apart from the limits below.
  A result is a number of breaths under a title. So a par can't be changed, and a scene or a tour that's
  renamed has to go on finding its old results. If another tab saves over a win, the tab that won it
  saves it again.
- **A scene's or a night's curtain call shows roses that are saved, or else says "These roses couldn't
  be saved on this device."** It doesn't say that if as many are already saved for that tower. There's
  no other notice.
- Unsaved roses still show in that tab's Program, along with what other tabs have saved. They're saved
  with its next win, or after another tab's, if there's room by then. Until then, a reload loses them.
- A killed browser can undo a minute of saves, so each is copied to a backup in IndexedDB, as is the
  save that the page finds when it opens. A win that's two seconds old survives a kill, and shows within
  two seconds of the page's opening again. If that changes where the bare address or a tour's leads,
  the page moves on, unless she has sung.

These are the limits:

- A kill can take a newer win. It can take any from the last minute if the browser refused the backup
  or had no room for it, or if the tab closed just as it won and no other was open. The sound switch
  and the bookmark have no backup.
- Browsers don't lock the save, so if two tabs win within a few milliseconds and one closes just then,
  its win may be lost.
- A damaged save counts as no roses, and is set aside under `career.unread` when it's next saved over.
  If the save is damaged or deleted, the backup's roses come back as the page opens. Clearing the
  site's data clears both.

### Sound and screens

- The browser keeps the sound switch, and there's no notice if it can't. **With the sound off, the page
  is silent.** What's playing fades within a tenth of a second, in every tab. Turning it on brings back
  a note that she's holding.
- **Sounds don't pile up while a phone has them suspended.** At most the latest one waits.
- On a phone that's held sideways, from 568 pixels wide and 280 to 520 high, the surtitle, the keys,
  Undo, Start over and Hint are in a panel beside the stage. They and the whole tower are in view, and
  the letters on the glasses are at least 6 pixels. A narrower or lower screen has to scroll.
- In the Program and in How to play, Close stays in view however far you scroll, and it hides nothing
  that the keys move to.

## What's proved

These rules are proved for every tower and note, in the code that's named. That the page gives that code
the right tower, note and result, and then shows, plays and saves its answers, is only tested. It isn't
proved that nothing panics.

- A wave breaks exactly the glasses at the held note, and nothing breaks while she's silent. The rest
  stay where they stood, and no two share a place (tower.stet, `Performance.sustain`).
- Every measure ends up in a glass or on the floor, and drink spills and overflows as "Singing" says. A
  glass that survives never gets emptier, and nothing comes back from the floor (`Tower.wave`,
  `Performance`).
- Each measure lowers a glass by one step, and with the same drink a larger glass rings lower (glass.stet).
- Until the attempt is won or lost, she can start a breath on just those notes of her range that a glass
  rings at. She holds it until none does, counting the conductor's. Every breath ends, and counts once
  (performance.stet).
- An attempt is won just when a breath ends with only the conductor's glass standing, and lost in just
  the two ways above (`Performance.is_won`, `Performance.outcome`).
- A win earns the roses given above. If it's marked as coming after a hint, it loses a night's third
  rose and nothing else (puzzle.stet). Which wins get that mark is only tested.
- Recording a win keeps that tower's best result, and changes no other's. Merging two sets of results
  gives each tower the better of its roses (career.stet). That no two towers share a title is only tested.
- A bookmark has the tower's title, every finished breath and whether Hint has answered, and saving it
  can't touch the roses. An attempt comes back only on that tower, never won or in the middle of a
  breath, with all its breaths, a step of Undo for each, and any hint (bookmark.stet). The page sings
  the notes again to rebuild it, and that this gives the same glasses, floor and staff is only tested.
- A new encore never has the number of the one that's on (`Billing.drawn_encore`).

The compiler also checks that only the code for the roses, the sound switch and the bookmark writes to
storage (app.stet), and that only the synthesizer and its hall use Web Audio (package.stet).

Two things are checked as the page runs. An encore keeps a swapped glass only if the solver can still
clear the tower in three to five breaths, and a glass is never below empty or above full.

## What's only tested

Every other rule is only tested, apart from the gaps at the end of this list.

- **A tap plays and names the pitch that the puzzle uses.** In recordings of the built page, every glass
  and sung note has to be within a tenth of a semitone of its name. The sound switch and an imitation
  of a phone call are recorded too.
- **The towers.** Every scene's and night's par is checked, as is all that's promised of the nights.
  Every night, and a sample of encores, is compared with the tower that it has always been.
- **Hints** come from a solver, which is compared with trying every sequence on small towers, and at
  every dead end in Act I.
- **Taps, Undo, Start over, reloads and the price of a hint** are compared with plain models in random
  sessions. The tested claims in show.stet and surtitles.stet are checked after every event.
- **Saving** is tried with hand-written saves, with two tabs, with storage that's full, refused or
  damaged, and by really killing Chromium.
- **The layout** is measured on screens from a small phone to a laptop, with and without touch. At 844 by
  340, the letters on the glasses are at least 8 pixels. The curtain call may hide the conductor's glass.
- **The gaps.** No test uses a real phone or speaker, judges the timbre, duplicates a tab or cuts the
  power. Another device's fonts may wrap differently. How fast a night opens was measured by hand.

## The code

The page is in site/src, where a module's tests and styles are in the .tests and .css files of the same
name. Every rule that depends on the screen's size is in site/screens.css.

| Part | Modules |
|-|-|
| The rules of a tower | note, glass, tower, performance, solver |
| The puzzles | puzzle (what one is and earns), billing (which one it is), scenes, tour, nights, encore, sketch |
| The game's state | show (the attempt), evening (the address), bookmark, commands (the keys) |
| Saving | career (the rules), save (start here), backup, slot_writer |
| The sound | speakers (the port), sound_switch, synthesizer, hall |
| The stage | stage, stand, layout, glassware, spills, soprano, conductor, surtitles, curtain_call, roses |
| The rest of the page | app, keyboard, score, program, help |

The page tests share helpers.tests and save_helpers.tests, and hints.tests has the prompter's. The
scripts in test/ are JavaScript, because a page test can't hear Web Audio, use the cache behind Back,
refuse storage or kill the browser.

The nights are sketches in site/src/nights. The tool in composer/ found them, and isn't part of the
page: `stet run composer/main.stet -- world` prints that tour again.

The page uses Stet's look, icons, dialog, shortcuts, tabs, tooltips and undo. It leaves out toasts, since
the surtitle and the curtain call carry every message. A tour's nights use neither data_table, since
they're buttons with no columns to sort or filter, nor list_keys, which moves along just one axis.
