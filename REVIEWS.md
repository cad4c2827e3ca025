# Reviews

## 2027-01-09, after "Square up the key with one press"

No bug was found.

**What was tried**
- The rules, built natively, in random and steered play over all twelve dungeons, with up to about
  ten snaps a second. In 2,700 games there was no refused tick, no tangled skin and no key in a
  wall. In 2,400 more the cloud always found room, nothing out of view went unmarked at 568 by 320,
  and no slime stalled without a jam. Each of 2,600 jams held for eight seconds without a turn,
  whatever the paddling and snapping.
- The proved rules on the skin, smells, locks, bites and snaps, in 36 games under `stet test`.
- The built page in Chromium: Space held into a pause, a result and the title, with Shift or Ctrl,
  and in random runs of keys with the clicks counted. Also two fingers on the pads, 30 to 240 frames
  a second, five phone sizes, windows from 1 by 1 to 3840 by 2160, and a browser with no audio.
- Saved records: another tab's wins survive a win and a reload. Full or blocked storage shows a
  notice. Records that are cut short show as no medals, and the next win keeps a copy of them.

**For the owner to decide**
1. **Space seldom rescues a key that has just been told "Too slanted".** In The Pantry, wake the
   slime, wait 500 ticks, hold ← for 40, and then hold ↑. Press Space when the advice shows. The key
   faces north, but its tip has swung off the keyhole, and paddling on misses the lock. Of 461 such
   refusals in random play, Space and a second of paddling opened the lock in 40. The ticket has the
   key turn about its middle, so this is as asked, but it's the moment that the ticket complains of.
   Should the key turn about its tip while that's in a keyhole?
2. **On a small phone held sideways, the Square up pad lies over a keyhole as you dock.** In Mind
   the Gap on a touch screen of 667 by 375, wake the slime and touch nothing. At 38 s the key is at
   the keyhole, which shows only dimly through the pad. At 568 by 320 it's still covered at 39 s,
   and at 760 by 390 it's clear. The pads are meant to float over the picture, but the fifth reaches
   further in than the others. Should the pads keep off keyholes, as the cloud now does?
3. **The thought cloud can leave the top of the picture,** when the slime is against a dungeon's top
   wall. In random play of Stop, Thief! its middle was above the 40 pixels of rock that the camera
   keeps in view for up to five seconds of a game. It never was with the controls untouched. Should
   it slide down there too?

## 2027-01-09, a second look

Three bugs were found, each seen in the built page in Chromium. Touch was emulated.

**Bugs, worst first**
1. **On a touch screen, Pause does nothing while a finger is steering.**
   - *Input.* At 390 by 760, tap Play and wake the slime. Hold "Paddle" with one finger, and tap
     Pause with another.
   - *Right answer.* The game pauses. README.md says that a pad can be held through a pause, and on
     a phone this button is the only way that the game offers to pause.
   - *What it did.* No card came up, and the clock and the slime ran on, even after both fingers had
     lifted. Restart is dead in the same way, and both are with the first finger on the dungeon. It
     was the same at 760 by 390, 320 by 640 and 820 by 1180. In a pause at 390 by 760, "Carry on" is
     dead too while a thumb rests on "Paddle".
2. **Tapping a pad ends a pause.**
   - *Input.* At 390 by 760, tap Play, wake the slime, and tap Pause. All five pads show below the
     card. Tap "Paddle", "Turn left" or "Square up".
   - *Right answer.* It stays paused. README.md says that a pad can't be pressed behind the card,
     and calls it proved that pressing a steering pad doesn't end a pause.
   - *What it did.* The card went, and the clock ran on from 0.5 s to 1.4 s with nothing held. A
     thumb that rests on "Paddle" ends the pause as it lifts. It was the same at 820 by 1180, and at
     760 by 390 for "Paddle" and "Turn left". At 320 by 640 the card covers those pads, and it stays.
3. **After the browser's graphics are reset, the walls and the floor are invisible.**
   - *Input.* With the canvas drawn by the GPU, wake the slime in The Pantry and pause. Have the
     browser lose its graphics process, as it does when a driver resets, and carry on. I started
     Chromium with `--use-gl=angle --use-angle=swiftshader --enable-unsafe-swiftshader
     --ignore-gpu-blocklist --enable-gpu-rasterization`, and sent `Browser.crashGpuProcess` by the
     DevTools protocol. The canvas reported `contextlost`, and then `contextrestored`.
   - *Right answer.* The whole dungeon is drawn again, since it can't be played without its walls.
   - *What it did.* The slime, the door, the food and the drain came back, and play went on, over
     plain black and with no notice. R didn't bring the walls back. Going to the title and entering
     again did, which gives up the attempt.

**What else was tried, with nothing wrong**
- In the page: Caps Lock, Escape four times on a result, a double click on Pause, a mouse that's
  let go in a pause, Enter held on Restart, and turning a phone with a pad held. Muting by the key
  and the switch in turn, with full storage, and with a damaged setting. Entering and leaving
  dungeons 60 times, after which the clock kept its speed.
- The rules, built natively: 1,800 games that herd the slime to random tiles and back and forth
  through gaps, half of them with snaps. No crosswise key got through a gap, no skin sank into a
  wall, the heart never left the skin, and the face never vanished. "Jammed on the plate" never
  showed while the plate was up. The title's game ran for two hours of its own time.
- With the controls untouched, in every dungeon at five phone sizes, no door's marker lay over the
  middle of another door's sign.

**For the owner to decide**
1. **On a small phone held sideways, a lock's teeth can be hard to find.** In Three Doors at 568 by
   320, wake the slime and wait 6 s. The first keyhole is just in view, so it has no marker, but its
   wards and its sign are cut off by the top of the picture. The pause card repeats the teeth, but
   opens scrolled down past them all. At 760 by 390 it opens past your own. Should it open at the top?
2. **Shift+Escape on the result card starts the dungeon over,** as Escape with Ctrl or Alt does,
   though Escape alone does nothing there. A win is already saved by then, and a desktop often keeps
   those keys for itself. Should they do nothing too?
