# Moving a centrifuge method

This is a calculator for a fossil pollen laboratory that follows a method written for somebody
else's centrifuge. You enter the method, your own centrifuge, the grains and today's number of
tubes. It gives the speed and time to set for each step, shows which grains will settle or float and
how much of each is left, and draws the rotor with the tubes in balance.

It's one web page with no server, and it saves your entries in the browser. It's written in Stet,
whose pages are experimental, and it has only been tried in Chromium.

## Start it, and move a spin

You need Stet, and Node 22.15 or later. Run this in the project's folder, and open
http://127.0.0.1:8080.

    stet run --watch

The page first opens with an example method and a made-up centrifuge. Suppose that your method says
2,000 rpm for 4 minutes in water, and you have 9 tubes to spin. Enter these, and leave the rest.

| Under | Enter |
|-|-|
| The method says | Speed **2000** rpm, Time **4** min, Keep **the pellet** |
| The liquid | **Water** |
| The method's rotor | Radius to tube bottom **160** mm, Radius to liquid surface **80** mm |
| Your centrifuge | Radius to tube bottom **145** mm, Radius to liquid surface **70** mm, Top speed **4000** rpm, Speed is set in steps of **100 rpm** |
| Where the tubes go | Sample tubes **9**, Holes **16** |

The page tells you to set your centrifuge to **2,100 rpm for 3 min 49 s**, which is 715 × g. All
five of the listed grains have settled by then. It draws the rotor, and gives this plan:

    9 samples and 1 water-filled dummy, balanced in 1 run.
    Pair: S1 in hole 1, S6 in hole 9
    Pair: S2 in hole 2, S7 in hole 10
    Pair: S3 in hole 4, S8 in hole 12
    Pair: S4 in hole 5, S9 in hole 13
    Pair: S5 in hole 7, dummy in hole 15

From there, **Play the spin** shows the grains moving in both tubes, which are drawn to scale. **Add
a step** makes the method longer, and **Copy for the lab book** gives all of it as text.

## What is proved, and what is only tested

Stet's prover checks a rule for every possible input, while a test only tries some. These are the
main things that are proved:

- Every sample is in exactly one hole.
- The tubes make up evenly spaced groups. That such groups balance, for tubes of equal weight, is
  geometry which is only tested.
- The suggested speed never exceeds the rotor's limit, and its force never exceeds the tubes'
  rating.
- A grain that's lighter than the liquid is never reported as settling.

The rules below say what else is proved, and in which files. **A rule that doesn't say that it's
proved is only tested.** The proofs run from the numbers that are read from the fields to the
answers, and they don't rule out a crash. So three things are only tested, even for a proved rule:

- A number is read as it was typed. It's proved only to be within its range.
- The page draws each answer, in the right place and for the right step. The same goes for the lab
  book's text, except where a rule says otherwise.
- The physics is right. The proofs take the figure for one g, the k-factor formula and Stokes' law
  from the code, so they wouldn't catch a mistake in those.

## The rules

The brief in SPEC.md leaves most of these open. The owner has decided some, and a laboratory should
check them all.

### Entries

- A number may have a decimal point or a decimal comma. It's refused if it has two marks, or if it
  could be read two ways, as a viscosity of "1,412" or a diameter of "2,500" could. In a radius or a
  density, a comma is always a decimal mark.
- A mistaken entry hides the answers that depend on it, so an old answer never stays in view. A step
  is marked in the list if an entry that it needs is mistaken, even a shared one. What's left is
  then hidden from that step on, as are the warnings about wanted grains, and the lab book can't be
  copied.
- The method may leave out its surface, and its liquid is then taken to be as deep as yours. If it
  gives a force and no surface, it may leave out its tube's bottom too. The page says when it has
  assumed a radius from your rotor. A missing bottom is otherwise asked for, and with a force and a
  surface it's marked "Enter this too, or clear the surface."
- No time is worked out from the method's surface and your own rotor's bottom. It's proved that
  either both radii are the method's, or its liquid is as deep as yours (sheet.stet).
- The buttons beside the count of tubes step a valid count within its range, and **One tube more**
  turns a blank into 1. They leave any other mistaken count as it was typed. That's proved, apart
  from which way each button steps (counts.stet).
- A count of tubes or holes shows whole on any screen from 320 px wide.
- The listed grains and liquids have typical figures, and the example methods are illustrations.

### Steps

- A method has 1 to 20 steps, which is proved (preparation.stet). Each has its own name, speed and
  unit, time, liquid, repeats (1 to 10) and what it keeps. Everything else is shared.
- Editing, moving, removing or putting back one step never changes another's entries, speed or time.
  That's proved for a step's own entries (preparation.stet). It's only tested that a listed liquid,
  an example or their Undo fills just the one step.
- An example also fills in the method's radii, which are shared. So it can change every step's speed
  and time, and its notice then says so.
- Each browser tab has its own selected step, which outlasts a reload.
- The total spinning is each step's time × its repeats, summed, × the rotor's runs.

### The limits on speed

- The rotor's limit is its top speed. For a liquid denser than the rotor is rated for, that's
  multiplied by √(rated density ÷ liquid's density), as rotor manuals commonly advise. The rated
  density starts at 1.2.
- The tubes' limit comes from **Tubes rated to**, which is the most force that they may have at your
  tube's bottom, whatever the liquid. That's a whole number from 100 to 100,000 × g, or blank for no
  such limit. It starts blank, and examples leave it alone.
- It's proved, for each step with its own liquid, that each limit is the fastest whole rpm that the
  rotor or the tubes allow, and that the speed is above zero and within both. A mistaken rating is
  proved to give no speed (sheet.stet, spin.stet, speed.stet). The gauge hatches what either limit
  rules out.
- The speed is held back when the lower limit can't reach the method's force. The readout and the
  lab book then name that limit, or the rotor's if they're equal. It isn't called holding back if a
  limit only rules out the dial's step above that force, or the timer's nearest setting. Nor is a
  fitted spin held back if it takes no longer than the timer's setting for the method's full force.
- Until someone types a top speed, the readout and the lab book warn that it's the example's.

### The speed and the time

- Your timer is set in steps of 1 s, 30 s or 1 min. It starts at 1 s, and examples leave it alone.
  The method's own time needn't fit it.
- It's proved that the suggested speed is on your dial, that the time is above zero and on your
  timer, and that the force is worked out from that speed. It's also proved that there's a speed
  whenever the method, your centrifuge and the liquid's density are filled in validly, though that's
  only tested where the method leaves out a radius (sheet.stet, spin.stet).
- Your spin clears every grain that the method's would, taking both to spin the same liquid. It may
  clear finer ones too. The method's time is first rounded to the nearest second, so 0.34 min counts
  as 20 s. From there, it's proved that your time is at least what the k-factor formula asks for
  (sheet.stet). A billionth of a second is put down to the arithmetic's error, so an exact match
  counts as clearing.
- With a 1 s timer, the speed is the setting within both limits whose force at the tube's bottom is
  nearest to the method's, which is proved (sheet.stet, speed.stet). It may be a little above or
  below. The time makes up the difference, and is rounded up to a second.
- With a 30 s or 1 min timer, the spin is *fitted*, and the readout and the lab book say so. The
  time is the setting nearest to the one for a 1 s timer, or the longer in a tie. The speed is the
  slowest that clears the same grains in that time, even if it pulls harder than the method. If that
  would be past a limit, the time is the next setting up, with the slowest speed for that, and the
  readout and the lab book say why.
- For a fitted spin, that choice of time is proved, and so is that the dial's next setting down
  would need longer (spin.stet, timer.stet). It's only tested that fitting starts from the time for
  a 1 s timer, and that no still slower speed would do.

### What settles

- Settling follows Stokes' law, for separate spheres that start evenly mixed in a straight tube in a
  swing-out rotor. That leaves out shape, clumping, trapped air, diffusion, and speeding up and
  braking, and it overstates the speed of large, fast grains. A time to clear is rounded up.
- By the densities as they're typed, a grain goes down just when it's denser than the liquid, and up
  just when it's lighter. Its outcome says "settled", and its arrow points down, just when it goes
  down. Only a denser grain is listed in the pellet, and only a lighter one at the surface. All of
  that is proved, though how the dots move isn't (grain_row.stet, settling.stet, words.stet,
  outcomes.stet).
- Pine pollen is listed at 1.4 g/cm³, so it settles in water. The lab book warns that pollen that
  holds air may float and be poured away.

### What's left

- What's left of a grain is its share of the starting amount. Every spin starts evenly mixed. The
  pellet has the share that settled in your spin, and the liquid has the rest.
- It's proved that what's left never rises, and that none is left once a step keeps the pellet in a
  liquid that's denser than the grain. A grain that's filled in is proved to be followed up to the
  first step that lacks an answer, and no further (leftovers.stet).
- Shares multiply unrounded, and are shown rounded down. The slightest loss shows as 99%, and the
  slightest trace as "under 1%". It's proved that a share is never rounded to "100%" or to "none"
  (shares.stet, words.stet). The figures themselves are only tested, even "100%" after keeping a
  pellet.
- A wanted grain gets a warning just when it ends below 95%. The warning names the step that loses
  the largest part of the starting amount, over all its repeats, or the earliest of those that tie.
  When it's given and which step it names are proved (leftovers.stet, shares.stet). The listed
  pollens and spores start as wanted.

### The rotor

- The rotor is one ring of 2 to 60 evenly spaced holes, and there may be up to 240 samples. Buckets
  that hold several tubes aren't modeled, so the page and the lab book say to use **Pairs only** for
  those, in matching places of opposite buckets.
- It's proved that valid counts always get a plan, in which each sample is in one hole and no other
  sample appears. Each run has the typed number of holes, and no fewer runs would do (counts.stet,
  loading.stet). It's only tested that the plan then has the fewest dummies.
- It's proved that a run's tubes, dummies included, make up whole groups of two or more that are
  evenly spaced and share no hole, and that each tube is listed in its group (pattern.stet,
  loading.stet). **Pairs only** is only tested.
- A dummy is water-filled, and drawn as "H₂O", just when the liquid is known to be 1.1 g/cm³ or
  less. For a denser one it holds the same liquid and is drawn as "Liq", and neither its name nor
  the advice on filling it mentions water. While the density is mistaken it's just a dummy, drawn as
  "D". When it's called water is proved (dummies.stet, report.stet). It's always to be filled on a
  balance.

### Undoing an example or a liquid

- Undo is offered after an example is loaded, or a listed liquid replaces your own figures. The
  offer stays until it's used, dismissed or replaced by the next, or the page is closed or reloaded.
  It belongs to the step that was filled, wherever that moves, and goes if that's removed. Filling
  another step starts a fresh Undo.
- It goes back to your own entries, however many examples you tried meanwhile, and leaves whatever
  has been typed since, in any tab. It's proved to restore just the entries that still hold the
  filled-in figures (undo.stet). That your own are the ones remembered is only tested.
- A speed goes back with its unit or not at all, and so do the method's two radii. If either radius
  no longer holds what the example filled in, both stay, even once another example has been tried.
  It's proved that Undo takes each as a pair, and so only leaves radii that have been on the page
  together (undo.stet).
- If Undo leaves an example's radius in place of a different one of yours, or of a blank, a notice
  gives the two that you had before that example. It stays until it's dismissed, or the page is
  closed or reloaded.
- "A whole preparation" replaces every step. If there are two or more it asks first, and says how
  many will go, even if that changes while it's asking. Declining changes nothing.
- Its Undo restores the steps and the method's radii as they were just before, along with any Undo
  that was then on offer. It's withdrawn for good once either is changed, in any tab, even by
  loading another example into a step. It's proved to restore both if both are still as they were
  loaded, and otherwise to do nothing (undo.stet). What it remembers is only tested.

### Undoing a removal

- A removed step or grain leaves a gap, and for ten seconds Undo offers to put it back there. The
  gaps stay where they are while steps are moved past them. An added step goes straight after the
  one that it copies, ahead of any gap, and an added grain goes last, after any.
- If you only remove steps or grains, and then undo every removal, they're in their old order. It's
  proved that rows and gaps that are in order stay so as a row leaves or goes back (gaps.stet), and
  that putting one back never reorders the others (preparation.stet, grain_list.stet). That the page
  uses the right gap, in any tab, is only tested.

### The lab book, paper and older saves

- The lab book gives every step in order, with its dummies. Then come the total, what's left at the
  end, the warnings and the rotor's plan. A warning that applies to every step is given once. It's
  proved to have each step's speed, each limit and each grain's outcome (lab_book.stet).
- A printout has every run in order, whichever tab is open, so you can read every sample's run and
  hole on paper. Each run has its drawing and its list, and if there are several, each is on one
  sheet, under its number.
- A save from before methods had steps opens as one unnamed step, done once. It keeps the liquid if
  that's denser than 1.4 g/cm³, and otherwise the pellet, even if the density is mistaken. A grain
  in it is wanted if it still has the name of a listed pollen or spore.
- A save that has no timer opens with it at 1 s, and one with no rating for tubes has that blank.

## Known limits

- The rotor's dummy is for the selected step, on paper too. The lab book gives each step's.
- Typing a top speed ends the warning about the example's centrifuge, though the radii may still be
  the example's.
- An assumed surface can put the time far out.
- A grain of your own starts unwanted, so nothing warns of its loss until you tick **Wanted**.
- A save that can't be read opens as the example, without a notice.
- Ctrl+Z doesn't press the page's Undo.

## Working on the code

    stet test           # takes about five minutes, and a few of the tests need Chromium
    stet test --scripts # also prints the built page to PDF, and reads it back
    stet prove
    stet release        # writes the site to site/dist

The code is in site/src, where each name in this table is a .stet file.

| Part | Files |
|-|-|
| The calculations | units, speed, timer, spin, settling, shares, pattern, balance, loading, dummies |
| What's typed, and its answers | scales, field, step, shared, grain_row, sheet, counts, leftovers |
| The saved method, and changes to it | preparation, grain_list, gaps, old_saves, examples, undo |
| The answers in words | words, outcomes, report, lab_book |
| The page's state, and its offers of Undo | bench, offers, removals, printing |
| The views | app, example_menu, step_list, setup, entry, readout, tube_panel, tube_drawing, rotor_panel, rotor_drawing, grain_table, leftover_table |

Tests are in the .tests file that's named for their subject, and helpers.tests has what the page
tests share. The Undo of an example or a liquid is in undo.tests, and that of a removal is in
removals.tests. app.tests runs the example above. These are the widest checks:

- scales.tests tries every speed, count and rating for tubes, and every density with each decimal
  mark. It samples the other measurements.
- spin.tests compares a fitted spin with a search of every setting on the dial and the timer.
  settling.tests and shares.tests compare the grains' positions and shares with separate models.
- balance.tests checks that every number of tubes balances in every rotor, and checks its dummies
  against Sivek's theorem. loading.tests checks each split between runs against a full search.
- page_rules.tests gives the page generated entries, and reads the main rules back from the screen
  and the lab book. Its expected answers use none of the page's own code.
- entry.tests tries each entry's largest figure at 22 widths, with a mouse and with emulated touch.
- printout.tests compares the layout for print with the lab book. test/paper.mjs prints about thirty
  loads to PDF, on A4 and Letter, and checks that no heading, label or line is cut off or covered.

The page uses Stet's look, icons, data table, tabs, menus, dialog and toasts. The tables' sorting is
turned off, since a row would move while someone was typing in it, and the steps have an order of
their own. Steps move by buttons and not by extra/sortable, whose rows can't be a table's. Undo
doesn't use extra/undo, which restores a whole document and would lose what has been typed since.
