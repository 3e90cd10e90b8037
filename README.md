# Moving a centrifuge method

A calculator for a fossil pollen laboratory that follows a method written for somebody else's
centrifuge. It's one web page with no server, written in Stet. Stet's pages are experimental, and
this one has only been tried in Chromium.

Enter each step's speed (in rpm or × g), time, liquid and repeats, and what it keeps. Then enter the
method's radii, your own rotor, the grains and today's number of tubes. The page shows:

- every step's speed and time to set, and the total;
- what's left of each grain after every step, with a warning if a wanted one is being lost;
- for the selected step, which grains settle or float, and how long each takes, with both tubes
  drawn to scale and a playback of the spin;
- the rotor, with each sample and dummy in its hole, over several runs if need be.

Entries are saved in the browser, and **Copy for the lab book** gives the whole method as text.

    stet run --watch    # serves it at http://127.0.0.1:8080 (needs Node 22.15 or later)
    stet test           # takes about four minutes, and a few of the tests need Chromium
    stet test --scripts # also prints the built page to PDF, and reads it back
    stet prove
    stet release        # writes the site to site/dist

## How it works things out

The brief leaves these open. The owner has decided some, and a laboratory should check them all.

- **A method** has 1 to 20 steps. Each has its own name, speed and unit, time, liquid, repeats (1 to
  10) and what it keeps. Everything else is shared, so an example that fills in the method's radii
  can change every step's speed, and its notice then says so. Each browser tab has its own selected
  step, which outlasts a reload.
- **Total spinning** is each step's time × its repeats, summed, × the rotor's runs.
- **What's left** of a grain is its share of the starting amount. Every spin starts evenly mixed.
  The pellet has the share that settled in your spin, and the liquid has the rest. Shares multiply
  unrounded, and are shown rounded down. "100%" means that nothing was lost and "none" that nothing
  is left, so the slightest loss shows as 99%, and the slightest trace as "under 1%".
- **A wanted grain** that ends below 95% gets a warning, which names the step that loses the largest
  part of the starting amount, over all its repeats, or the earliest of those that tie. The listed
  pollens and spores start as wanted.
- **An older save** opens as one unnamed step, done once. It keeps the liquid if that's denser than
  1.4 g/cm³, and otherwise the pellet, even if the density is mistaken. A grain in it is wanted if it
  still has the name of a listed pollen or spore.
- **Your timer** is set in steps of 1 s, 30 s or 1 min. It starts at 1 s, in older saves too, and
  examples leave it alone. Every suggested time is one that it can be set to, and your spin clears
  every grain that the method's would. The method's own time needn't fit it.
- **The speed,** with a 1 s timer, matches the method's force at the bottom of the tube. Of the
  settings on your dial that are within both limits, it's the one whose force is nearest, which may
  be a little above or below.
- **With a 30 s or 1 min timer,** the spin is fitted to it, and the readout and the lab book say so.
  The time is the setting nearest to the one for a 1 s timer, the longer in a tie, and never zero.
  The speed is the slowest on your dial that clears the same grains in that time, whatever its
  force. **If that speed would be past a limit, the time is the next setting up,** with the slowest
  speed for that, and the readout and the lab book say why.
- **The rotor's limit** is its top speed. For a liquid denser than the rotor is rated for, it's
  multiplied by √(rated density ÷ liquid's density), as rotor manuals commonly advise. The rated
  density starts at 1.2.
- **The tubes' limit** is the fastest whole rpm whose force at your tube's bottom is within **Tubes
  rated to**, whatever the liquid. That's a whole number from 100 to 100,000 × g, or blank for no
  such limit. It starts blank, in older saves too, and examples leave it alone. The gauge hatches
  what either limit rules out, and the lab book gives both.
- **The speed is held back** when the lower limit can't reach the method's force. The readout and
  the lab book then name that limit, or the rotor's if they're equal. A limit that can reach the
  force may still rule out the dial's step above it, or the timer's nearest setting, which isn't
  called holding back. Nor is a fitted spin held back if it takes no longer than the timer's
  setting for the method's full force, since the limit then costs nothing.
- **The page opens with a made-up centrifuge.** Until someone types a top speed, the readout and
  the lab book warn that it's the example's.
- **The time** is scaled so that the same grains cross the whole liquid, as with k-factors, and is
  rounded up to a second. A billionth of a second is put down to the arithmetic's error, so an exact
  match counts as clearing. Both centrifuges are taken to spin the same liquid.
- **A radius that the method leaves out** is assumed from your rotor, and the page says so. The
  radius to the tube's bottom can only be left out if the method gives a force and no surface. With
  a force and a surface it's marked "Enter this too, or clear the surface." A method in rpm needs it
  either way, so there it's just asked for.
- **Settling** follows Stokes' law, for separate spheres that start evenly mixed in a straight tube
  in a swing-out rotor. It leaves out shape, clumping, trapped air, diffusion, and speeding up and
  braking. It overstates the speed of large, fast grains. A time to clear is rounded up. The listed
  grains and liquids have typical figures, and the example methods are illustrations.
- **Pine pollen** is listed at 1.4 g/cm³, so it settles in water. Among its warnings, the lab book
  says that pollen that holds air may float and be poured away.
- **The rotor** is one ring of 2 to 60 evenly spaced holes. Buckets that hold several tubes aren't
  modeled, so the page and the lab book say to use **Pairs only** for those, in matching places of
  opposite buckets. Up to 240 samples go in the fewest runs, and then with the fewest dummies.
- **A dummy** is water-filled, and drawn as "H₂O", for a liquid of up to 1.1 g/cm³. For a denser one
  it holds the same liquid, and is drawn as "Liq". While the density is mistaken it's just a dummy,
  drawn as "D". It's always to be filled on a balance.
- **A number** may have a decimal point or a decimal comma. It's refused if it has two marks, or if
  it could be read two ways, as a viscosity of "1,412" or a diameter of "2,500" could. In a radius
  or a density, a comma is always a decimal mark.
- **Undo** is offered after an example is loaded, or a listed liquid replaces your own figures. The
  offer stays until it's used, dismissed or replaced by the next, or the page is closed or reloaded.
  It goes back to your own entries, however many of those you tried meanwhile, and leaves whatever
  has been typed since. It belongs to the step that was filled, wherever that moves, and goes if
  that's removed. Filling another step starts a fresh Undo.
- **The method's two radii go back together or not at all,** as a speed and its unit do. If either
  no longer holds what the example filled in, both stay, even once another example has been tried.
  If Undo leaves an example's radius in place of a different one of yours, or of a blank, a notice
  gives the two that you had before that example. It stays until it's dismissed, or the page is
  closed or reloaded.
- **A removed step or grain leaves a gap, and Undo puts it back in that gap.** That's offered for
  ten seconds. The gaps stay where they are while steps are moved past them. An added step goes
  straight after the one that it copies, ahead of any gap, and an added grain goes last, after any.
  Undo never reorders those that are in the list.
- **"A whole preparation"** replaces every step. If there are two or more it asks first, and says
  how many will go, even if that changes while it's asking. Declining changes nothing. Its Undo
  restores the steps and the method's radii as they were just before, along with any Undo that was
  then on offer. It's withdrawn for good once either is changed, in any tab, even by loading another
  example into a step.
- **A mistaken entry** hides the answers that depend on it, so an old answer never stays in view.
  A step is marked in the list if an entry that its answers need is mistaken, even a shared one.
  What's left is then hidden from that step on, along with the warnings about wanted grains, and the
  lab book can't be copied.
  While the count of tubes is mistaken, neither of its buttons changes it, except that **One tube
  more** turns a blank into 1.
- **A printout** has every run in order, whichever tab is open. Each has its drawing and its list,
  and if there are several, each is on one sheet, under its number.
- **The lab book** gives every step in order, with its dummies. Then come the total, what's left at
  the end, the warnings and the rotor's plan. A warning that applies to every step is given once.

## The rules that it keeps

The proofs cover the calculations, from the numbers that are read from the fields to the answers.
They don't rule out a crash. Three things are only tested, for every rule below:

- that a number is read as it was typed;
- that the page draws each answer, and in the right place. So is the lab book's text, except where a
  rule says otherwise;
- the physics: the figure for one g, the k-factor formula for the time, and how far a grain gets by
  Stokes' law. The proofs take these from the code, so they wouldn't catch a mistake in them.

**Every sample occupies exactly one hole.** It's proved that valid counts always get a plan, in
which each sample is in one hole and no other sample appears. Each run has the typed number of
holes, no fewer runs would do, and each tube is in one of its run's groups (sheet.stet,
loading.stet).

**The arrangement balances for tubes of equal weight.** It's proved that a run's tubes, dummies
included, make up whole groups of two or more that are evenly spaced round the rotor and share no
hole (pattern.stet, loading.stet). That such groups balance is geometry which isn't proved. It's
tested for every number of tubes in every size of rotor, and so is **Pairs only**.

**The suggested speed never exceeds the rotor's limit, and its force never exceeds the tubes'
rating.** For each step, with its own liquid, it's proved that:

- the speed is above zero, and within the top speed and any lower limit for a dense liquid;
- if the tubes have a rating, the force at your tube's bottom is within it. A mistaken rating gives
  no speed;
- each limit that's given is the fastest whole rpm that the rotor, or the tubes, allow;
- the speed is on your dial. With a 1 s timer, no other setting within both limits is nearer to the
  method's force;
- there's a speed whenever the method, your centrifuge and the liquid's density are filled in
  validly;
- the force is worked out from that speed, and the lab book gives that speed and each limit, for
  every step in order (sheet.stet, spin.stet, speed.stet, report.stet).

That there's a speed when the method leaves out a radius is only tested. So are the sizes of the
dial's steps, and the warnings about the limits and the example's top speed.

**Every suggested time is one that your timer can be set to.** It's proved that each step's time is
above zero, and is a whole number of your timer's steps (sheet.stet).

**Your spin clears every grain that the method's would.** The method's time is first rounded to the
nearest second, so 0.34 min counts as 20 s and not 20.4. That step from the typed minutes to seconds
is only tested. From there, it's proved that your time is at least what the k-factor formula asks
for at the suggested speed (sheet.stet). With a 30 s or 1 min timer, it's also proved that:

- the dial's next setting down would need longer;
- a time is fitted to the timer's nearest setting, or the longer in a tie. It only gets the next one
  up if the fastest safe speed would need longer (spin.stet, timer.stet).

It's only tested that a 1 s timer's time is no longer than it needs to be, that fitting starts from
that time, and that no still slower speed would do. Your spin can clear finer grains than the
method's too, and a fitted one can pull harder.

**What's left of a grain never rises, and none is left once a step keeps the pellet in a liquid
that's denser than the grain.** Both are proved (leftovers.stet). It's also proved that:

- a grain that's filled in is followed up to the first step that lacks an answer, and no further;
- a share is never rounded to "none" or to "100%" (words.stet, shares.stet);
- a wanted grain counts as being lost just when its last figure is under 95%. That's put down to the
  step that loses the most, or the earliest of those that tie (leftovers.stet, shares.stet).

The other figures are only tested, against a separate model. That includes "100%" after keeping a
pellet, which rests on Stokes' law. The total spinning is only tested too.

**Editing, moving or removing one step never changes another's entries, speed or time.** A step's
answers are worked out from just its own entries and the shared ones. It's proved that:

- typing in a step's own fields, or changing its name, its unit or what it keeps, leaves the other
  steps and the shared entries as they were;
- so does moving, removing or putting back a step, apart from the order;
- a method always has 1 to 20 steps (preparation.stet).

It's only tested that the page edits the selected step, and that a listed liquid, an example or
their Undo fills just that step. An example also fills the method's radii, so it can change every
step's speed and time.

**If you only remove steps or grains, and then undo every removal, they're in their old order.**
It's proved that if a list's rows and gaps are in their old order, they still are after any row
leaves a gap or goes back into its own (gaps.stet). Nor does putting a step or a grain back ever
reorder the others (preparation.stet, sheet.stet). It's only tested that the page uses the right
gap for each removal and its Undo, in either tab. So is where a row goes once others have been
moved, added or replaced, or another's Undo has run out.

**Grains lighter than the liquid are never reported as settling.** By the densities as they're
typed, it's proved that:

- a grain goes down just when it's denser than the liquid, and up just when it's lighter
  (sheet.stet, settling.stet);
- its outcome says "settled", and its arrow points down, just when it goes down. The lab book has a
  line with that outcome (words.stet, outcomes.stet, report.stet);
- only a denser grain is listed in the pellet, and only a lighter one at the surface
  (outcomes.stet).

That the page uses the selected step's liquid for these is only tested, and so is how the dots move.

**A dummy is never called water for a liquid denser than 1.1 g/cm³.** It's proved that a dummy is
water-filled just when the density is known and is 1.1 or less. Above that, neither the dummy's
names nor the advice on filling it mention water (dummies.stet, report.stet). That the page and the
lab book choose those words by the step's own liquid is only tested.

**No time is worked out from the method's surface and your own rotor's bottom.** It's proved that
if the method gives a surface, both of its radii are the ones typed for it, and that otherwise its
liquid is as deep as yours (sheet.stet). Marking a missing radius is only tested.

**Undoing an example or a liquid keeps what you've changed since.** It's proved that Undo restores
just the entries that still hold the filled-in figures, and that it takes a speed with its unit, and
the method's two radii as a pair. Undoing "A whole preparation" restores the steps and the method's
radii if both are still as they were loaded, and otherwise does nothing (undo.stet). It's only
tested that your own figures are the ones remembered, over several examples and in two tabs. So are
when the offer is withdrawn, and the question before steps are replaced.

**Undo only ever leaves a pair of the method's radii that you've had on the page together.** It's
proved that it leaves either the pair that's there or the pair that it remembered. For an example or
a liquid, that's proved to be the pair from just before it, or the one that the Undo it replaces had
remembered (undo.stet). What "A whole preparation" remembers is only tested, and so is the notice
that the radii were kept.

**On paper, as on the screen, you can read every sample's run and hole.** This is only tested.
printout.tests compares the layout for print with the lab book. test/paper.mjs prints about thirty
loads to PDF, on A4 and Letter, and looks for every heading, label and line among the text that
isn't cut off or printed over.

**A count of tubes or holes shows whole on any screen from 320 px wide.** This is only tested, with
every entry's largest figure, at 22 widths, with a mouse and with emulated touch (entry.tests).

**The buttons beside the count of tubes never replace a mistaken count.** It's proved that they step
a valid count within its range, start a blank at 1 on the way up, and otherwise leave what's typed
(sheet.stet). Which way each button steps is only tested.

### How the rest is tested

- **Reading what's typed.** Every speed, count and rating for tubes is tried, and every density with
  each decimal mark. The other measurements are sampled. It's proved that a number that's read is in
  its range, but not that it's the one that was typed.
- **The times, the percentages and the dots' positions** are compared with figures worked out
  separately, and with a step-by-step model.
- **A fitted spin** is compared with a search of every setting on the dial and the timer.
- **No dummy is wasted.** One run is checked against Sivek's theorem, and splits between runs
  against a full search, for every rotor and every number of samples.
- **What the page draws and says.** page_rules.tests gives it generated entries, and checks the
  brief's four rules, the tubes' limit, what a dummy is called, the three rules about steps and the
  two about the timer, on the screen and in the lab book. Other page tests read back the figures,
  the lists and both drawings, and try a mistake in each field, Undo, reloads, older saves, two
  tabs, narrow screens, the layout for print and random use.

## The code

It's all in site/src, apart from the script in test/.

| | |
|-|-|
| The rules | units, speed, timer, spin, settling, shares, pattern, balance, loading, dummies |
| From typed text to answers, and back to words | scales, sheet, leftovers, examples, words, outcomes, report |
| The saved state | preparation, gaps, old_saves, bench, undo |
| The views | app, printing, step_list, setup, entry, readout, tube_panel, tube_drawing, rotor_panel, rotor_drawing, grain_table, leftover_table |

The page uses Stet's look, icons, data table, tabs, menus, dialog and toasts. The tables' sorting is
turned off, since a row would move while someone was typing in it, and the steps have an order of
their own. Steps move by buttons and not by extra/sortable, whose rows can't be a table's. Undo
doesn't use extra/undo, which restores a whole document and would lose what has been typed since.
