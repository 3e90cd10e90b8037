# Reviews

## 2027-01-09, of commit 7168064

I found one bug. No speed was past a limit, no rotor was unbalanced, and no light grain settled.

### What I tried

I read the code, and used the page in Chromium.

- 2,500 generated entries, a third of them extreme, with every dial and timer. A separate model gave
  the same speed, time, total and shares left, and the drawn run balanced. The only differences were
  five spins of over 25 years, each off by one step of the timer.
- Odd numbers and names, two tabs, reloads, both kinds of older save, a save cut short, a phone's
  width and the layout for print.
- Several Undos on offer at once, in each order, and Undo and Escape while the page is asking.
- 20 steps, 10 grains and 239 tubes, where a keystroke took under 0.1 s.

Each case below starts from the page as it first opens.

### The bug: undoing two removals can change the order of the steps

- **Input.** Load "A whole preparation". Press "Remove step 2" twice, which removes the short spin
  and then the float. Press the short spin's Undo, which is the lower one, and then the float's.
- **Right answer.** Wash, short spin, float, wash. Both removals were undone and nothing was moved,
  so it should be the method that it was. Pressing the Undos the other way round does give that.
- **What it did.** Wash, **float, short spin,** wash, with no warning, and a reload keeps that
  order. What's left follows it, so the silt is "none" after step 2 where it was 100%. Removing the
  first wash and then the float, and undoing them in that order, swaps the same two steps.

### For the owner to decide

README.md allows each of these or doesn't mention it, but each could hurt someone.

1. **Should an example be able to lose the method's radii for good?** Type 235 and 160 as the
   method's radii, add a step, and load "Wash in water" into it. Step 1 goes from 3,450 rpm for
   5 min 44 s to 2,700 rpm for 4 min 41 s, and a notice with Undo says that the radii changed. Now
   remove step 2, or choose another liquid for step 1. That notice and its Undo go, and step 1 keeps
   the example's radii.
2. **Should a removed step's Undo still be offered after "A whole preparation"?** Make steps A, B
   and C, remove B, and load the preparation within ten seconds. Two Undos are offered. B's puts B
   into the example and withdraws the other, so A and C are lost.
3. **Should a fitted spin warn that it pulls much harder than the method?** Choose water and a
   1 min timer, make your radii 140 and 65, and type 1.48 as the time. The method's 1,409 × g
   becomes 2,143 × g. Both figures are shown, but nothing warns, and "Tubes rated to" starts blank.
4. **Should it warn that it settles more than the method?** Load "A whole preparation", make step 2
   300 rpm, done once, and choose steps of 100 rpm. It keeps 30% of the chestnut pollen with a 1 s
   timer, and 39% with 1 min. A step that's meant to pour fine grains off keeps more of them.
5. **Should the method's time be rounded up, and not to the nearest second?** Make your radii 140
   and 65, and type 0.34 min, which is 20.4 s. It's 3,000 rpm for 20 s. A 5.53 µm pollen grain
   needs 20.1 s, so the method clears it, but it's "99% afloat". That breaks "my spin clears every
   grain that the method's would", by under half a second of the method's time. On the other hand,
   it's what lets 0.67 min mean 40 s.
6. **Should the question pause a removed step's Undo?** The ticket says that after declining, "any
   Undo stays on offer". Remove one of three steps, choose "A whole preparation", and decline after
   11 s. That Undo has run out.
7. **Is "less certain" warning enough for an assumed surface?** With the method's bottom at 85 and
   no surface, the time is 2 min 47 s. If the surface was really at 45, it should be 9 min 21 s.
8. **Should a printout have every run?** With 30 tubes it says "3 runs", but places only S1 to S12,
   the run that's in view.
9. **Should the page say when it can't read its save?** With the save cut short, it opens as the
   example, without a word.
