# Reviews

## 2027-01-08, of commit 06c9e8e

One small bug was found. The program wasn't changed.

### What was tried

- **The built page in Chromium,** by mouse, touch and keyboard, from 320x480 to 1920x1080: buttons
  pressed twice, a drag or a key held across a pause, stalls, other keyboard layouts, odd `?valley=`
  values, a damaged saved preference, and 240 bearings in one walk.
- **Its real sound after Set out from here.** The bells were on the right sides, even after the
  village had faded out. The school struck five through three pauses and a stall of 1.5 seconds.
- **The rules, in all 999 valleys.** No building touches a road, another landmark or the mountains.
  In about 4,000 walks, each from where the last ended, every start was on the old track, over 100 m
  from the inn and in earshot of two landmarks. All 10,588 fixes from exact bearings were exact. No
  sleigh came within 1.7 m of her, there or in 71,431 starts at a road's end as its sleigh turned.

Nobody listened, and no other browser, real phone or screen reader was tried.

### Bug

**1. A double click on a button that starts or resumes a walk also marks the map or takes a
bearing.** Each case is in valley 1, with the two presses about 0.2 seconds apart.

| Window | Input | What it did |
|-|-|-|
| 390x844, touch | Set out, Church, Pause and Give up. Double-tap the middle of **Set out from here** | The new walk has a line on its map, and says "School, facing west. No fix: there's no other fresh line." in place of the first prompt. Its ending has "Median error 66°" and "School, 66° to the right. You were facing the church." |
| 1280x800, mouse | Set out, click the west of the map, and Pause. Double-click the middle of **Walk on** | Her mark is gone. There's one at the valley's east end instead |
| 1280x800, mouse | Double-click the middle of **Set out**, and give up | The ending draws a guess that's "363 m off" |

Try again and Next valley took a bearing in the same way on a phone. Whether it happens depends on
the window's size, and on whether the ending lists bearings.

The right answer is what one press gives. The ticket says that the new walk begins "with no marks,
lines or bearings", and README.md that "each walk starts with none". She aimed at neither the map
nor a landmark, yet she loses a mark, or is scored on a bearing that she can't take back once she
has walked 5 m.

### For the owner to decide

1. **Should she be told when Set out from here puts her back?** In valley 682, hold ↑ for a minute
   and give up, 130 m from the inn. The new walk begins about 50 m back, 180 m from it, since she
   could hear only one landmark. Nothing on the page says so, or gives the rule, so she steers from
   the wrong place. Random walks were put back by up to 109 m. The rule covers 4% of the floor on
   average, and 24% of valley 702's. This goes with README.md's first open question.
2. **Should a new start be as easy to hear from as a usual one?** README.md names this gap. Of 120
   spots where just two landmarks count as audible, 13 failed the check of the samples that every
   usual start passes. One is in valley 6, 233 m east and 94 m north of the middle. At all 13, both
   landmarks were still above the hardest gust in their own pitch.
3. **Should the keys for bearings and the pencil go by their place on the keyboard,** as W, A, S and
   D do? With a French or Czech layout's key events, the keys for 1 to 4 do nothing without Shift.
   With a Russian one's, the I key doesn't move the pencil. The buttons and taps still work.
4. **May "Start" cover a name on the smallest screens?** At 568x320, take a bearing at valley 1's
   usual start and give up. "Start" hides the end of "Chapel".

## 2027-01-08, second review, of commit cb85067

Two small bugs were found, both with her pencil marks. The program wasn't changed, so the first
review's bug is still open too.

### What was tried

- **The built page in Chromium:** marks at the map's edges, two-finger gestures, the keys after a
  click on the switch, Caps Lock, the number pad, leaving the page and coming Back, blocked storage,
  large text, high contrast, and a failed download of the sound's script.
- **Its real sound.** The school struck five each time at sample rates of 8,000, 44,100 and 192,000,
  and the sound kept time. The lesson's sleigh passed from left to right, and fell from 1,824 to
  1,700 Hz, where Doppler's formula gives 1,826 and 1,698.
- **A walk of two hours and 20 km,** on a quickened clock. It still ran at 60 frames a second.
- **Junctions where two sleighs meet,** in the first five minutes of all 999 valleys. In 86,613
  tries at 1,538 meetings, standing or walking, neither sleigh came within 1.9 m of her.

Nobody listened, and no other browser, real phone or screen reader was tried. Touch was emulated.

### Bugs

**1. The ending can cut off or hide how far off a mark was, so that "470 m off" reads "0 m off".**
In valley 1, set out, mark the map once, and give up.

| Window | The mark | The right answer | What she sees |
|-|-|-|-|
| 390x844, touch | The west end of the long road, 8.3% across the map's drawing and 56% down | 470 m off | "0 m off", at the screen's edge |
| 390x844, touch | About 15 m along that road, 10% across and 58% down | 461 m off | "61 m off", after a sliver of the 4 |
| 1280x800, or 844x390 | The mountains due south, 50% across and 94% down | 362 m off | No cross or figure. Both are under the summary |

README.md says of a mark that "the end shows how far off you were", and the figure is shown nowhere
else. The first two marks are on the valley's floor, and what's left looks like a whole figure. The
first also loses a digit on a 768x1024 tablet.

**2. Pinching the map to enlarge it replaces her mark or her fix.** In valley 1 at 390x844, set out,
and take exact bearings on the church and the chapel. Put two fingers on the map, at (160, 200) and
(220, 200), and spread them. Then give up.

The page zoomed in, and her fix was gone. There was a mark where the second finger landed, and the
ending scored it "154 m off". The right answer is "0 m off", as it is without the pinch. README.md
says that a mark is made by "a tap, a key or a fix", and a pinch is none of those. It's the natural
way to read a small map, and she's likeliest to do it just after a fix.

### For the owner to decide

1. **Should the ending's buttons restart sound that the browser has stopped?** Walk on does, since a
   phone may stop it while the page is hidden. Next valley, Try again and Set out from here don't.
   The new walk is silent, with nothing to say so, until she pauses and walks on. This isn't listed
   as a bug because the sound was stopped by hand, with `AudioContext.suspend()` at the ending.
   Chromium didn't leave it stopped by itself, so it's worth a try on a real phone.
2. **Should the page work in a dark high-contrast theme?** With forced colors, the four landmarks'
   names and signatures on the map are white blots, and her mark is dark blue on black. In the
   ending, those names and "m off" are white on white.
3. **Should one failed download of the sound be tried again?** After one 503 for its script, the
   page says "No sound here, so it's drawn". It still did after Walk on, with the server mended, and
   nothing suggests a reload.
