# Reviews

## 2027-01-09, after "Square up the key with one press"

No bug was found.

**What was tried**
- The rules, built natively, in random and steered play over all twelve dungeons, with up to about
  ten snaps a second. In 2,700 games there was no refused tick, no tangled skin and no key in a
  wall. In 2,400 more the cloud always found room, nothing out of view went unmarked at 568 by 320,
  and no slime stalled without a jam. Each of 2,600 jams held for eight seconds without a turn,
  whatever the paddling and snapping.
- The proved rules on the skin, smells, locks, bites and snaps, in 36 games under `stet test`.
- The built page in Chromium: Space held into a pause, a result and the title, with Shift or Ctrl,
  and in random runs of keys with the clicks counted. Also two fingers on the pads, 30 to 240 frames
  a second, five phone sizes, windows from 1 by 1 to 3840 by 2160, and a browser with no audio.
- Saved records: another tab's wins survive a win and a reload. Full or blocked storage shows a
  notice. Records that are cut short show as no medals, and the next win keeps a copy of them.

**For the owner to decide**
1. **Space seldom rescues a key that has just been told "Too slanted".** In The Pantry, wake the
   slime, wait 500 ticks, hold ← for 40, and then hold ↑. Press Space when the advice shows. The key
   faces north, but its tip has swung off the keyhole, and paddling on misses the lock. Of 461 such
   refusals in random play, Space and a second of paddling opened the lock in 40. The ticket has the
   key turn about its middle, so this is as asked, but it's the moment that the ticket complains of.
   Should the key turn about its tip while that's in a keyhole?
2. **On a small phone held sideways, the Square up pad lies over a keyhole as you dock.** In Mind
   the Gap on a touch screen of 667 by 375, wake the slime and touch nothing. At 38 s the key is at
   the keyhole, which shows only dimly through the pad. At 568 by 320 it's still covered at 39 s,
   and at 760 by 390 it's clear. The pads are meant to float over the picture, but the fifth reaches
   further in than the others. Should the pads keep off keyholes, as the cloud now does?
3. **The thought cloud can leave the top of the picture,** when the slime is against a dungeon's top
   wall. In random play of Stop, Thief! its middle was above the 40 pixels of rock that the camera
   keeps in view for up to five seconds of a game. It never was with the controls untouched. Should
   it slide down there too?
