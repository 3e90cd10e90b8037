# Moving a centrifuge method

A calculator for a fossil pollen laboratory that follows a method written for somebody else's
centrifuge. It's one web page with no server, written in Stet. Stet's pages are experimental, and
this one has only been tried in Chromium.

Enter the method's speed (in rpm or × g), its time and its radii, and then your own rotor, the
liquid, the grains and today's number of tubes. The page shows:

- the speed and time to set;
- which grains settle or float, and how long each takes, with both tubes drawn to scale and a
  playback of the spin;
- the rotor, with each sample and water-filled dummy in its hole, over several runs if need be.

Entries are saved in the browser, and **Copy for the lab book** gives the whole plan as text.

    stet run --watch    # serves it at http://127.0.0.1:8080 (needs Node 22.15 or later)
    stet test           # a few of the tests need Chromium
    stet prove
    stet release        # writes the site to site/dist

## How it works things out

The brief leaves these open, so they're choices that a laboratory should check.

- **The speed** matches the method's force at the bottom of the tube. It's the safe setting on your
  dial whose force is nearest, which may be a little above or below.
- **The limit** is the rotor's top speed. For a liquid denser than the rotor is rated for, it's
  multiplied by √(rated density ÷ liquid's density), as rotor manuals commonly advise.
- **The time** is scaled so that the same grains cross the whole liquid, as with k-factors, and is
  rounded up to a second. Both centrifuges are taken to spin the same liquid.
- **A radius that the method leaves out** is assumed from your rotor, and the page says so. The
  radius to the tube's bottom can only be left out if the method gives a force.
- **Settling** follows Stokes' law, for separate spheres that start evenly mixed in a straight tube
  in a swing-out rotor. It leaves out shape, clumping, trapped air, diffusion, and speeding up and
  braking. It overstates the speed of large, fast grains. The listed grains and liquids have
  typical figures, and the example methods are illustrations.
- **The rotor** is one ring of 2 to 60 evenly spaced holes. Buckets that hold several tubes aren't
  modeled. Up to 240 samples go in the fewest runs, and then with the fewest dummies.
- **A mistaken entry** hides the answers that depend on it, so an old answer never stays in view.

## The rules that it keeps

**Every sample occupies exactly one hole.** It's proved that, across all the runs of a plan, each
sample is in one hole, no other sample appears, and each run has the rotor's number of holes
(loading.stet).

**The arrangement balances for tubes of equal weight.** It's proved that a run's tubes, dummies
included, make up whole groups of two or more that are evenly spaced round the rotor and share no
hole (pattern.stet, loading.stet). That this puts their center on the axis is geometry which isn't
proved. It's tested for every number of tubes in every size of rotor.

**The suggested speed never exceeds the rotor's limit.** It's proved that the speed is above zero,
is on the dial, is within both the top speed and the lower limit for a dense liquid, and that no
other such setting is nearer to the method's force (speed.stet, spin.stet).

**Grains lighter than the liquid are never reported as settling.** It's proved that a grain's fate
is to settle or sink just when it's denser than the liquid, and to float or rise just when it's
lighter (settling.stet).

These are only tested:

- reading what's typed, and passing it to those rules;
- the run time, the clearing times, the percentages and the dots' positions, against figures worked
  out separately and a step-by-step model;
- that no dummy is wasted. One run is checked against Sivek's theorem for every rotor, and splits
  between runs against a full search for eleven sizes of rotor;
- everything that the page draws and says. Page tests read back the figures, the lists and both
  drawings, and try mistakes, Undo, reloads, two tabs, narrow screens and random use.

## The code

It's all in site/src.

| | |
|-|-|
| The rules | units, speed, spin, settling, pattern, balance, loading |
| From typed text to answers, and back to words | scales, sheet, examples, words, report |
| The saved state | bench |
| The views | app, setup, entry, readout, tube_panel, tube_drawing, rotor_panel, rotor_drawing, grain_table |

The page uses Stet's look, icons, data table, tabs, menus and toasts. The table's sorting is turned
off, since a row would move while someone was typing in it.
