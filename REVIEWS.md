# Reviews

Each review describes the commit that it names. The three bugs below have since been fixed, and so
have questions 8 and 12. On the other questions, the owner has left the page as it is.

## 2027-01-09, of commit 7168064

I found one bug. No speed was past a limit, no rotor was unbalanced, and no light grain settled.

### What I tried

I read the code, and used the page in Chromium.

- 2,500 generated entries, a third of them extreme, with every dial and timer. A separate model gave
  the same speed, time, total and shares left, and the drawn run balanced. The only differences were
  five spins of over 25 years, each off by one step of the timer.
- Odd numbers and names, two tabs, reloads, both kinds of older save, a save cut short, a phone's
  width and the layout for print.
- Several Undos on offer at once, in each order, and Undo and Escape while the page is asking.
- 20 steps, 10 grains and 239 tubes, where a keystroke took under 0.1 s.

Each case below starts from the page as it first opens.

### The bug: undoing two removals can change the order of the steps

- **Input.** Load "A whole preparation". Press "Remove step 2" twice, which removes the short spin
  and then the float. Press the short spin's Undo, which is the lower one, and then the float's.
- **Right answer.** Wash, short spin, float, wash. Both removals were undone and nothing was moved,
  so it should be the method that it was. Pressing the Undos the other way round does give that.
- **What it did.** Wash, **float, short spin,** wash, with no warning, and a reload keeps that
  order. What's left follows it, so the silt is "none" after step 2 where it was 100%. Removing the
  first wash and then the float, and undoing them in that order, swaps the same two steps.

### For the owner to decide

README.md allows each of these or doesn't mention it, but each could hurt someone.

1. **Should an example be able to lose the method's radii for good?** Type 235 and 160 as the
   method's radii, add a step, and load "Wash in water" into it. Step 1 goes from 3,450 rpm for
   5 min 44 s to 2,700 rpm for 4 min 41 s, and a notice with Undo says that the radii changed. Now
   remove step 2, or choose another liquid for step 1. That notice and its Undo go, and step 1 keeps
   the example's radii.
2. **Should a removed step's Undo still be offered after "A whole preparation"?** Make steps A, B
   and C, remove B, and load the preparation within ten seconds. Two Undos are offered. B's puts B
   into the example and withdraws the other, so A and C are lost.
3. **Should a fitted spin warn that it pulls much harder than the method?** Choose water and a
   1 min timer, make your radii 140 and 65, and type 1.48 as the time. The method's 1,409 × g
   becomes 2,143 × g. Both figures are shown, but nothing warns, and "Tubes rated to" starts blank.
4. **Should it warn that it settles more than the method?** Load "A whole preparation", make step 2
   300 rpm, done once, and choose steps of 100 rpm. It keeps 30% of the chestnut pollen with a 1 s
   timer, and 39% with 1 min. A step that's meant to pour fine grains off keeps more of them.
5. **Should the method's time be rounded up, and not to the nearest second?** Make your radii 140
   and 65, and type 0.34 min, which is 20.4 s. It's 3,000 rpm for 20 s. A 5.53 µm pollen grain
   needs 20.1 s, so the method clears it, but it's "99% afloat". That breaks "my spin clears every
   grain that the method's would", by under half a second of the method's time. On the other hand,
   it's what lets 0.67 min mean 40 s.
6. **Should the question pause a removed step's Undo?** The ticket says that after declining, "any
   Undo stays on offer". Remove one of three steps, choose "A whole preparation", and decline after
   11 s. That Undo has run out.
7. **Is "less certain" warning enough for an assumed surface?** With the method's bottom at 85 and
   no surface, the time is 2 min 47 s. If the surface was really at 45, it should be 9 min 21 s.
8. **Should a printout have every run?** With 30 tubes it says "3 runs", but places only S1 to S12,
   the run that's in view.
9. **Should the page say when it can't read its save?** With the save cut short, it opens as the
   example, without a word.

## 2027-01-09, a second review, of commit dce3579

I found two more bugs, both in the layout, and no wrong calculation. The code hasn't changed since
the review above, so its bug and its questions are still open.

### What I tried

I read the code, and used the built page in Chromium, in ways that the first review didn't list.

- Printing to PDF, on A4 and Letter, with rotors of 12 to 60 holes, and on A4 with 20 steps and 10
  grains.
- Thirteen screens from 320 to 1,366 px wide, with a mouse and with emulated touch, and dark and
  high-contrast modes.
- Real keys and clicks: double clicks, moving a step by keyboard, Ctrl+Z, fast typing on a slowed
  processor, and composed Japanese text.
- Going Back to the page after another tab had changed the method, with and without the browser's
  cache. Nothing was lost or out of date.
- Removing a step during playback, the last of 120 runs, and the lab book for a spin that's fitted,
  held back and on assumed radii all at once.

Each case below starts from the page as it first opens.

### Bug 1: a large rotor's printed list loses its last pair

- **Input.** Enter 48 holes and 47 sample tubes, and print on A4 or Letter.
- **Right answer.** All 24 pairs, ending with "Pair: S24 in hole 24, dummy in hole 48". Every sample
  has a hole, and someone may load the rotor from this list.
- **What it did.** The list runs on to a second sheet, and its last line is cut off, so that only
  the tops of the letters show. No line that can be read places S24 or the dummy. With 60 holes and
  59 tubes, S30 and the dummy go in the same way. The drawing is complete, and so was the list with
  40 holes, where it fits on one sheet.

### Bug 2: on a small touch screen, 24 sample tubes show as 2

- **Input.** Enter 24 sample tubes, and look at the entry on a touch screen that's 360 px wide, as
  many phones are.
- **Right answer.** It shows 24, since that's what was typed and what the plan is for.
- **What it did.** It shows "2", with no sign of another digit. On a tablet that's 768 px wide, it
  shows "2" and a speck of the 4. With a mouse, at 320 px, 59 shows as "5". The plan and the sentence
  under the entry are right, and 24 fits at 375 px.

### For the owner to decide

These are numbered on from the first review's.

10. **Should the rotor say which step its dummy is for?** Load "A whole preparation", enter 11 sample
    tubes, and print. The only plan says "1 water-filled dummy" and "H₂O", and names no step. That's
    right for step 1, which is selected, but step 3 is in polytungstate, and the printout never says
    that it needs another dummy. It does say to fill each on a balance. The grains' outcomes name no
    step either.
11. **Should a listed liquid's Undo take back an example too?** Add a step, load "Wash in water"
    into it, type 3 as its repeats, and choose Ethanol. The notice says only "Filled in the figures
    for “Ethanol”". Its Undo doesn't bring back the wash. It leaves the unnamed float, done 3 times
    and keeping the liquid, where the wash kept the pellet.
12. **Should Undo be able to mix two rotors' radii?** Type 235 and 160 as the method's radii, load
    "Wash in water", type 70 as the surface, and press Undo. The radii are 235 and 70, and the time
    is 1 min 49 s where it was 5 min 44 s. A speed is kept with its unit, but the radii part.
13. **Should the warning about the made-up centrifuge cover its radii?** Type 4000 as the top speed,
    and rate the tubes to 1400. The warning goes, though the radii are still the example's, and it's
    2,700 rpm at "1,386 × g". If the real bottom is at 200 mm, that's 1,630 × g, past the rating.
14. **Should a grain that you add start as wanted?** Load "A whole preparation", press "Add a grain",
    name it "Myosotis pollen" and make it 6 µm. Only 9% is left, with no warning, since "Wanted"
    starts unticked.
15. **Should Ctrl+Z press the Undo that's on offer?** Load "A whole preparation", type 12 as step 1's
    time, remove step 2, and press Ctrl+Z. The step stays removed, and the browser changes the time
    to 1 instead, so step 1 is saved as 57 s. After typing 2000 as a speed and adding a step, Ctrl+Z
    makes the new step's speed 200.
