# The Soprano and the Glasses

A puzzle of chain reactions. Sing one note, and every glass that's tuned to it bursts. The drink
spills into the glasses below, which ring lower as they fill, and any that settles on the held note
bursts too. Clear the tower in as few breaths as you can, and spare the conductor's glass.

There are eighteen scenes, and then encores that are made on the spot. Each has an address that can
be shared. Every sound is synthesized by the page.

    stet run --watch    # serves it at http://127.0.0.1:8080
    stet prove          # proves the claims
    stet test           # runs the tests, a few of which need Chromium
    stet release        # writes the site to site/dist

It's written in Stet, whose pages are experimental. It has been tried only in Chromium.

## How to play

Press a key on the screen, or 1 to 8, to sing. Tap a glass to hear and read its pitch. Tapping a
glass, or pointing at a key, also shows where that note would spill first. Undo (U), Start over (R)
and Hint (H) are free.

- A flute holds 3 measures and rings D6 when it's empty. A cocktail glass holds 4 and starts at B5,
  and a goblet holds 5 and starts at G5. Each measure lowers a glass by one step of C major.
- She sings from C5 to C6, and holds a note until nothing rings at it. A note that would break
  nothing costs no breath.
- Drink spills half to each side, and an odd measure drips straight down. It falls until it meets a
  glass or the floor. A full glass overflows in the same way. Glasses stand on shelves, and don't fall.
- Pitches are compared once a spill has settled, so a glass that's filled past the note survives.
- Breaking the conductor's glass ends the attempt. So does filling another goblet to B4, below her range.
- Par earns three roses, one breath more earns two, and any other win earns one. The browser keeps
  each scene's best result and the sound switch. It doesn't keep encores' results or a half-played tower.

## What's proved

These hold for every tower and every note.

- **A glass breaks only when its pitch is the held note.** Each wave of a breath removes exactly the
  glasses at that note, and the rest stay where they stood. Nothing breaks while she's silent
  (`Tower.wave`, `Performance.sustain`).
- **Every measure ends up in a glass or on the floor.** The two always add up to what was served, no
  glass that survives loses any, and none comes back from the floor (`Performance`, `Tower.wave`).
- Each measure lowers a glass by one step, and with the same drink a larger glass rings lower (glass.stet).
- A breath starts only on a note in her range, keeps to that note, goes on just as long as some
  glass rings at it, and comes to an end (performance.stet).
- A tower counts as cleared only when the conductor's glass is standing, and no other is.

## What's only tested

- **A tap plays and names the pitch that the puzzle uses.** The puzzle, the tags and the sound all
  call `Glass.pitch`. Page tests read the name and the frequency that's sent to the synthesizer, also
  in the middle of a breath, and each frequency is compared with equal temperament.
- Which glass the drink lands in. It's compared with examples, and with a slow model on generated towers.
- That par is the fewest breaths, and that hints are right. The solver is compared with trying every
  aria on small towers, and a page test plays all eighteen scenes.
- Everything that the page shows, and Undo, saving, addresses and encores.

The tests check that Chromium accepts each sound, but not what comes out. The pitches of two taps and
one sung note, and the silence when the sound is off, were measured once with a spectrum analyzer.

## The code

It's all in site/src, where a view's styles are in the .css file of the same name.

| Part | Files |
|-|-|
| The rules | note, glass, tower, performance |
| The puzzles | scenes, sketch, solver, encore, billing |
| The state | show (the game), evening (the address), career (saved results), commands (keys) |
| The sound | speakers (the port), synthesizer, hall |
| The stage | stage, stand, layout, glassware, spills, soprano, conductor, surtitles, curtain_call, roses |
| The rest of the page | app, keyboard, score, program, help |

It uses Stet's look, icons, dialog, shortcuts, tooltips and undo. It leaves out toasts, since the
surtitle over the stage carries every message, and tabs, since the program shows all three acts at once.
