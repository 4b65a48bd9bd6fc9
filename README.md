# The Soprano and the Glasses

A puzzle of chain reactions. Sing one note, and every glass that's tuned to it bursts. The drink
spills into the glasses below, which ring lower as they fill, and any that settles on the held note
bursts too. Clear the tower in as few breaths as you can, and spare the conductor's glass.

There are eighteen scenes, three tours of fifty nights, and encores that are made on the spot. Each
tower has an address that can be shared. Every sound is synthesized by the page.

    stet run --watch      # serves it at http://127.0.0.1:8080
    stet prove            # proves the claims
    stet test             # runs the tests, a few of which need Chromium
    stet test --scripts   # also measures the page's sound, and tries Back, refused storage and a kill
    stet release          # writes the site to site/dist

It's written in Stet, whose pages are experimental. It has been tried only in Chromium.

## How to play

Press a key on the screen, or 1 to 8, to sing. Tap a glass to hear and read its pitch. Tapping a
glass, or pointing at a key, also shows where that note would spill first. Undo (U), Start over (R)
and Hint (H) are free, except that a hint has a price on tour.

- A flute holds 3 measures and rings D6 when it's empty. A cocktail glass holds 4 and starts at B5,
  and a goblet holds 5 and starts at G5. Each measure lowers a glass by one step of C major.
- She sings from C5 to C6, and holds a note until nothing rings at it. A note that would break
  nothing costs no breath.
- Drink spills half to each side, and an odd measure drips straight down. It falls until it meets a
  glass or the floor. A full glass overflows in the same way. Glasses stand on shelves, and don't fall.
- Pitches are compared once a spill has settled, so a glass that's filled past the note survives.
- Breaking the conductor's glass ends the attempt. So does filling another goblet to B4, below her range.
- Par earns three roses, one breath more earns two, and any other win earns one. The browser keeps
  the sound switch, and each scene's and night's best. A win is saved as its last glass bursts.
- Encores' roses are shown, but aren't kept.
- At a dead end, Hint gives the fewest breaths to undo before the tower can be cleared, even over par.
- The preview marks a goblet that would fill to B4 with a warning sign and "Too low", unless it's the
  conductor's.

A tap's sentence is shown together with the news of the breath: what she's holding, what it shattered,
the win, or the reason for the loss. It replaces only a scene's opening advice, a hint or a warm-up
remark. It stays until that glass bursts or its pitch changes, or until you tap another, sing, ask for
a hint, undo, start over or change tower.

Start over, R and "Sing it again" are one step that Undo takes back, even after a win or a loss, and
further Undos go on back through that attempt. A breath that she's in the middle of is dropped, so Undo
returns to just before it. If it was her first, it's only dropped. With nothing sung, Start over is
disabled, and R adds no step: it only ends a warm-up, a hint or a tap's sentence. Undo has no limit.

The Program opens with the current scene or night in view. Its Close button stays in view however far
it's scrolled, as does the one in How to play, and nothing that the keys move to is hidden behind it.

On a phone that's held sideways, from 568 pixels wide and 280 to 520 high, the surtitle, the keys, Undo,
Start over and Hint are in a panel beside the stage. They and the whole tower are in view without
scrolling, and tags' letters are at least 6 pixels. A narrower or lower screen has to scroll.

## Saved roses

- If a scene's or a night's roses can't be saved, its curtain call says "These roses couldn't be saved on
  this device.", unless as many are already saved for that tower. An encore's never does. There's no other
  notice, and none for a sound switch that can't be saved.
- Those roses still show in that tab's Program, along with what other tabs have saved. They're saved with
  that tab's next win, or after another tab's, if there's room by then. Until then, a reload loses them.
- A killed browser can undo a minute of saves, so each is copied to a backup in IndexedDB, as is the
  save that the page finds when it opens. A win that's two seconds old survives a kill, and shows within
  two seconds of the page's opening again. If that changes where the bare address or a tour's leads,
  the page moves on, unless she has sung.
- A kill can still take a win that's newer than that. It can take any from the last minute if the
  browser had no room for the backup or refused it, or if the tab closed just as it won and no other was
  open. The sound switch and the tab's place have no backup.
- Browsers don't lock the save, so two tabs' wins within a few milliseconds may still lose one, if its tab
  closes just then.
- A save that's been damaged by hand counts as no roses, and its text is set aside under `career.unread`
  when it's next saved over. Any roses that the backup has still come back as the page opens.
- Clearing the site's data clears the roses. Deleting only the save doesn't, since the backup restores it.

## After a reload

A reload brings back the attempt that was under way, even a lost one. So does loading any address of
the same tower in that tab. Nothing is replayed or sounded, and the surtitle gives the news of the last
breath. Undo goes back through that attempt to the opening tower, and earlier attempts are gone.

- A breath that she was in the middle of is dropped. If it had already saved a win, the roses stay.
- A tower that stands won, or has nothing sung, opens afresh. So does one whose place the browser
  wouldn't keep, or kept in a form that can't be used.
- An attempt that comes back brings the price of a hint with it, if Hint had answered on that tower.
- Each tab has its own place, and a new tab starts afresh. A browser's "Duplicate tab" copies the place
  along with the tab's history, and the two go their own ways from there.
- Going to another tower drops the attempt, even if you return by Back.
- With all storage refused, leaving the page may drop the attempt.

## On tour

| Tour | Glasses, with the conductor's | Par | Waves in the longest breath |
|-|-|-|-|
| 1, The Provinces | 8 to 11 | 3 | 3 or more |
| 2, The Capitals | 12 to 16 | 4 | 4 or more |
| 3, The World | 17 to 21 | 5 | 5 or more |

A wave is one bursting of glasses together. Just one sequence of breaths makes a night's par. It has
the long breath in the table, and averages at least two waves a breath. No tower repeats or mirrors
another night's or a scene's. Each tour has at least five outlines, never the same on two nights
running, and none taller or wider than scene 18.

- `?tour=2&night=17` opens that night. `?tour=2` goes to the tour's first night not yet won, or to
  night 1 if all are. An address that names an encore or a scene ignores its tour, even if it's bad.
- The bare address, like any bad one, goes to the first scene not yet won, then to the first such
  night, taking the tours in order, and to scene 1 once everything is won.
- Scene 18's curtain call offers "Go on tour", which goes where `?tour=1` does. A night's offers "Next
  night", also from night 50 into the next tour, and the last of all offers "Encore!".
- The Program has a tab for the scenes and one for each tour, with its roses, and opens at the one
  that's on. A tour's nights are one stop for the Tab key, and the arrows, Home and End move among them.
  Nothing is locked, and a tour's roses don't count toward the scenes' 54.
- Once Hint has answered on a night, even to say that there's no way, a later win there earns two
  roses at most. The opening advice says so, and so does a line under Hint for as long as the night is
  on. The curtain call says when that cost a rose, which it does only to a win at par.
- Undo and Start over don't lift the price, and nor does a reload that brings back an attempt. It's
  lifted when the night opens afresh: after another tower, or by a reload while it's won or has nothing
  sung. Choosing the night that's already on only closes the Program, as it does for a scene.
- A win that Undo brings back shows the roses that it earned then.

## What a change mustn't break

Besides the rules in SPEC.md and above:

- **The page never names a pitch for a glass that no longer rings at it.**
- **While an attempt is lost, the page says why,** even if she's still holding the note.
- **Undo returns exactly to a position that the player was in on this tower,** with every measure
  where it was, and takes away no saved roses.
- **A reload gives exactly a position that the player was in on this tower, in this tab,** or else the
  opening tower. Every breath that led to the position still counts.
- **A tap's sentence and the news cover no glass or button,** and the tower doesn't move for them.
- **With the sound off, the page is silent.** What's already playing fades within a tenth of a
  second, in every tab. Turning it on brings back a note that she's holding.
- **Sounds don't pile up while a phone has them suspended.** At most the latest one waits.
- **An encore's address always gives the same tower and par.** That depends on encore.stet, on the
  rules, and on the five scenes of 9 to 14 glasses that encores start from. A new scene of that size
  has to be kept out of `models`.
- **A night's address always gives the same tower,** which can be cleared in its par and no fewer
  breaths, with the chains promised above.
- **Saved roses are never lost, lowered or credited to another tower.** A result is saved as a number
  of breaths under the title of its scene or night. So a scene or a tour that's renamed has to go on
  finding its old results, and a par can't be changed. If another tab saves over a win, the tab that
  won it saves it again. The only exceptions are the limits under "Saved roses".
- **Roses that a scene's or a night's curtain call shows are saved, or else it says that they aren't.**
- **A win after a hint never earns a night's third rose,** even with a reload in the middle of the
  attempt. At par, it's saved as one breath over. The exception is a reload that drops her first breath:
  that leaves nothing sung, so it lifts the price.

## What's proved

Each rule holds for every tower and every note, in the functions named after it. That the page gives
those functions the right tower, note and result, and then shows, plays and saves their answers, is
only tested. It isn't proved that nothing panics.

The puzzle:

- **A glass breaks only when its pitch is the held note.** Each wave removes exactly the glasses at
  that note, and the rest stay where they stood. Nothing breaks while she's silent (`Tower.wave`,
  `Performance.sustain`).
- **Every measure ends up in a glass or on the floor.** The two always add up to what was served. A
  glass that survives never gets emptier, and nothing comes back from the floor (`Performance`,
  `Tower.wave`).
- **Drink spills into the glasses beneath.** A burst glass spills all that it held, half to each side
  and an odd measure straight down. Each stream stops in the first surviving glass beneath it, and
  reaches the floor only if there's none. A glass keeps what lands in it up to its brim, and spills
  the rest in the same way (`Tower.wave`, `Performance.sustain`).
- No two glasses stand in one place (`Tower`).
- Each measure lowers a glass by one step, and with the same drink a larger glass rings lower (glass.stet).
- Until the attempt is won or lost, she can start a new breath on any note of her range that a glass
  rings at, and on no other. She holds it until no glass rings at it, counting the conductor's. Every
  breath ends, and counts once (performance.stet).
- An attempt is won when a breath ends with only the conductor's glass standing. It's lost when his
  glass breaks, or another sinks to B4. There's no other way to win or lose (`Performance.is_won`,
  `Performance.outcome`).
- A new encore never has the number of the one that's on (`Billing.drawn_encore`).

Roses:

- Par earns three roses, one breath more earns two, and any other win earns one (`Scene.roses_for`).
- On tour, a win that counts as hinted earns and saves two roses at most. A hint costs nothing more,
  and is free elsewhere (`Scene.breaths_counted`, `Career.keep_win`). Which wins count as hinted,
  through Undo, Start over and reloads, is only tested.
- Recording a win keeps that tower's best result, and changes no other tower's (`Career.keep_best`,
  `Career.keep_win`). Results go by title, and that no two towers share one is only tested.
- Merging two sets of results gives each tower the better of its roses in them (`Career.merged`). That's
  how a tab's wins, the save and the backup are put together. When they're read and written, and what the
  curtain call says of that, is only tested.

Reloads:

- The place that a tab keeps has the tower's title, the note of every finished breath, and whether Hint
  has answered (`Bookmark.new`). Saving it can't touch the roses (`bookmark.save`).
- An attempt comes back only on the tower with that title, and never already won or in the middle of a
  breath. It has as many breaths as were kept, a step of Undo for each, and any hint (`Bookmark.resume`).
  The page sings the kept notes again to rebuild it. **That this gives back the same glasses, floor and
  staff is only tested.**

The compiler also checks that only the code for the roses, the sound switch and the tab's place writes
to the browser's storage (app.stet), and that only the synthesizer and its hall use Web Audio
(package.stet).

## What's only tested

- **A tap plays and names the pitch that the puzzle uses.** Page tests compare the tag, the surtitle
  and the cue, also in generated sessions that tap in the middle of a breath. test/sound.mjs then
  records the built page in Chromium. Each shape at each level, and each note that she sings, has to
  be audible and within a tenth of a semitone of its name.
- **Silence.** The same script records every kind of sound with the switch off, and turns it off in
  the middle of each. It also turns it off from another tab, and on again during a breath.
- **Sound after a phone call.** The script suspends the sound and goes on playing. Afterward, a tap
  and a sung note each have to sound as they did before.
- **Encores' addresses.** encore.tests pins encores 0 to 50, the highest one and the five towers that
  they start from, and a page test reads `?encore=7`.
- **The nights.** tour.tests tries every sequence of up to par breaths on each of the 150, and counts
  the waves of the one that wins. It also checks their sizes, outlines and mirror images, and pins
  every tower. A page test opens each address. How fast a night opens was only measured by hand.
- **The price of a hint.** curtain_call.tests compares the roses that are shown and saved with a plain
  model, in drawn sessions of singing, Hint, Undo, Start over and reloads on one night.
- **Saved roses.** career.tests loads a save that's written out by hand, for each of the eighteen
  scenes and every night, checks when a win is saved, and has other tabs save over it. In drawn
  sessions, two tabs win with and without room, and the save, the Program and the curtain call's sentence
  are checked after each win. Other sessions put the save back as a kill would.
- **A killed browser.** test/crash.mjs kills Chromium two seconds after a win, and starts it again. No
  power cut was tried.
- **How long a tap's sentence stays.** surtitles.tests taps a drawn glass at a drawn moment of a
  breath, and compares the sentence with that glass from then on. It also taps beside each kind of news.
- **Undo and Start over.** show.tests compares the glasses, the floor, the staff and the saved roses
  with a plain list of earlier positions, in drawn sessions that cut breaths short, change tower and
  reload.
- **Reloads.** bookmark.tests also tries two tabs, full storage and damaged bookmarks. test/reload.mjs
  goes Back through Chromium's cache of pages, and plays with all storage refused. No real phone was
  made to discard the page.
- That nothing covers a glass as a scene opens, or the curtain call's buttons, and that the longest
  news and taps fit together above or beside the tower, on six sizes of screen (stage.tests). Another
  device's fonts may wrap differently. The curtain call itself may stand in front of the conductor's
  glass. Three nights are tried in the same way, with the price of a hint, and the Program on phones.
- That the tallest towers' tags have letters of 8 pixels at 844 by 340, and 6 at 600 by 280, and that
  the panel fits drawn sizes of sideways phone, with and without a touch screen.
- That the Program opens with the current scene or night in view, and that Close and whatever the keys
  move to stay in view, in drawn sessions on small screens (program.tests).
- That the note being sung is the one that breaks glasses, that a named pitch never goes stale, that
  only a bursting glass is missing from the stage, that the tally is this scene's, that a breath is
  never left hanging, that just the breaths after a hint are marked, and that a lost attempt says why.
  These are the tested claims in show.stet and surtitles.stet, which are checked after each event in
  the page tests.
- The tables: each shape's capacity and empty pitch, and each note's name and frequency. Also that
  each scene has just one conductor's glass.
- That par is the fewest breaths, and that hints are right. The solver is compared with trying every
  aria on small towers, and a page test plays all eighteen scenes. The count of breaths to undo is
  checked at every dead end in Act I.
- Everything else that the page shows, and addresses.

The recordings are rendered offline, on a clock that the script controls. So nothing checks a real
speaker or the timbre, and the phone call is only an imitation of one.

## What's checked as it runs

An encore keeps a swapped glass only if the solver can still clear the tower in three to five breaths.
A glass's level is kept between empty and full by a `where`, which is a guard wherever it isn't proved.

## The code

It's in site/src, where a view's styles are in the .css file of the same name. The scripts in test/
are JavaScript, because a page test can't hear Web Audio, use the cache behind Back, refuse storage or
kill the browser.

The nights are sketches in site/src/nights. The program in composer/ found them, and isn't part of the
page: `stet run composer/main.stet -- world` prints that tour again.

| Part | Files |
|-|-|
| The rules | note, glass, tower, performance |
| The puzzles | scenes, sketch, solver, tour, encore, billing |
| The state | show (the game), evening (the address), career (saved results), bookmark (the tab's place), commands (keys) |
| The sound | speakers (the port), synthesizer, hall |
| The stage | stage, stand, layout, glassware, spills, soprano, conductor, surtitles, curtain_call, roses |
| The rest of the page | app, keyboard, score, program, help |

It uses Stet's look, icons, dialog, shortcuts, tabs, tooltips and undo. It leaves out toasts, since the
surtitle and the curtain call carry every message. A tour's nights use neither data_table, since
they're buttons with no columns to sort or filter, nor list_keys, which moves along just one axis.
