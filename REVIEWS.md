# Reviews

Bugs 1 to 5 below have since been fixed. The owner has chosen to leave bug 6, and all that the questions ask about, as they are. README.md gives those as rules or limits.

## 2027-01-08, at d198b7e

Times are from the start of the trial, and targets are points on the 1280 by 720 sheet. Each bug was seen in the built page, in Chromium.

### Bugs, worst first

**1. A double click on "Try again" or "Next crossing" throws away the next trial's first piece.**

- Input: in a window of 1280 by 800, end a trial on crossing 1, such as by throwing the anvil at (465, 300). Double-click "Try again", with the clicks about 0.15 s apart. Or arrive, and double-click "Next crossing".
- Right: a new trial with everything in his arms, as after one click. The player pressed a button, and never aimed. The ticket asks for the same care over a quick second press of Skip.
- Seen: the new trial opens with the anvil in the air, thrown at where the button was, and it's lost. Starting over then leaves a ghost, "Trial 2: abandoned for tea." On a phone of 844 by 390, a double tap on "Next crossing" drops the anvil on his head, so crossing 2 has "Trial 1: anvil returned." before it has been played. There a double tap on Help's "Back to the experiment" throws a piece too.

**2. When a throw kicks him over the peg, the advice blames weight behind him, though there is none.**

- Input: on crossing 1, throw everything at the far basket, (1075, 430): the microscope at 1.5 s, the globe at 2.5 s and the anvil at 4.3 s. Any time from 4.1 s to 4.7 s does for the anvil.
- Right: advice that's true of the trial. Nothing was thrown backward, and the near basket is empty. It was the kick of the last throw forward that sent him over.
- Seen: "Trial 1: went the wrong way.", and "Too much weight went behind him too soon. Let him roll further first.", above three tags that all come to say "far basket". In the random trials below, every throw had been forward in 130 of the 625 that got this advice.

**3. A quick second press of Skip, made with Space, throws what he has just picked up.**

- Input: on crossing 7, throw the magnet at (835, 479) at 1.5 s. At 2.0 s, Tab to Skip, and press Space twice, 0.15 s apart.
- Right: he's left holding the magnet, as after a double click. README.md says that a second press is harmless, and that the skip stops there to save the player that throw.
- Seen: the first press skips to the pickup, and the second throws the magnet at wherever the pointer was left, or else into the far basket. He crashed both times, at 1.34 m/s and at 1.82 m/s.

### For the owner to decide

- **Should a green arc warn that the throw will cost the trial, or a mark?** It speaks only of landings and knocks on the head. The anvil's arc in bug 2 is green, and the throw ends the trial at once. On crossing 14, throw the box at (1110, 410) at 0.7 s, the ice at (1120, 360) at 1.9 s and the thesis at (1060, 440) at 12.2 s. That last arc is green, but he arrives before it lands, for an A in place of an A+.
- **Should a kick tip him over a peg that he has only just left?** In bug 2, the same throw is harmless at 4.0 s, since a peg that he leans on takes any kick, and at 4.8 s. At 4.1 s it ends the trial, though he still seems to be on the peg and his speed reads 0.00 m/s.
- **Should a skip stop at a pickup?** README.md asks this too. The ticket says that one press goes to the end, and on crossing 7, as in bug 3, it doesn't. Play goes on at once, with him already rolling.
- **Should Help list the keys in a narrow window?** At 700 wide it lists none, so S is missing too. At 800 it does.
- **Does it matter that two tabs can overwrite each other's result?** When two windows ended trials within about 5 ms, the notebook kept just one, with no warning. At 20 ms apart it kept both. One player could hardly do that, so it isn't counted as a bug.

### Tried, and found right

- 200,000 random trials of the rules, over all fifteen crossings. None panicked or failed to end. The longest stretch to skip was 109 s. No one who was stranded would have arrived, or picked anything up, in another minute.
- 646 random trials in Chromium, in each of which the last throw did what its arc's label said.
- Cases 1 to 5 of the ticket, and a wait of 97 s on crossing 3, both skipped and watched. The saved notebooks were identical, and no skip took 0.1 s.
- A double click and a double tap on Skip, R and E under Help, a capital S, leaving in mid-trial and coming Back, a saved notebook that was cut short, and full storage.

The sound wasn't listened to, and no other browser was tried.

## 2027-01-08, a second review, at aee1677

This one looked where the first didn't. The code is unchanged, so the three bugs above still stand. Each bug below was seen in the built page, in Chromium.

### Bugs, worst first

**4. After the browser resets its graphics, the spikes and obstacles vanish, and the game is drawn at the wrong size.**

- Input: open crossing 5 in a window of 1280 by 800, at two screen pixels to the CSS pixel, with canvases drawn by the GPU. Restart the GPU process, as a crash of it or a driver's reset would. I sent DevTools' `Browser.crashGpuProcess` to a Chromium started with `--enable-gpu --use-gl=angle --use-angle=swiftshader --ignore-gpu-blocklist --enable-gpu-rasterization --enable-unsafe-swiftshader`.
- Right: the same picture as before, since the browser gives both canvases back and the game plays on.
- Seen: the graph paper, the binding, the briefing, the eraser and the blot are gone, though the arc still bounces off the unseen eraser. The rest is drawn at 56% of its size in the top left corner, so the crosshair is far from the pointer. Start over doesn't mend it. Turning to another crossing brings the paper back, at that same wrong size. Resizing the window does mend it. On a phone of 844 by 390, the paper went blank too.

**5. A click on a dimmed tag, the title or the desk leaves the arrow keys and Space dead.**

- Input: on crossing 8, click the tag of a goose that's still on the rope. Hold the left arrow, and then press Space. A click on the title, on the green desk, or on the tag of a piece that has been thrown does the same.
- Right: the aim moves and he throws, as README.md and Help say, and as he does after a click on a held piece's tag or on the dimmed Skip.
- Seen: nothing is aimed or thrown, and the trial runs on. Nothing says how to get the keys back. Pressing C or M does it, but those change the piece or the sound, and a click on the sheet throws something. After a click on "Vol. II" and one on "Vol. I", which README.md says don't disturb the trial, the arrows are dead too, and Space flips the tabs.

**6. In the smallest window, an arrival's result runs off the bottom once he has tenure.** This one is slight.

- Input: on a touch screen of 480 by 280, with crossings 1 to 8 graded, arrive on crossing 9 with the worked example's throws. An arrival on crossing 1 after tenure, or as emeritus, does the same.
- Right: every button is in view without scrolling, as README.md says of this size.
- Seen: the foot of the note and the bottom 2 pixels of "Try again" are cut off, and the page scrolls by 10. The button can still be pressed. At 520 by 280 it fits.

### For the owner to decide

- **Should crossing 12's blot catch the obvious throw?** The briefing says that it "lies in wait for a box that springs home". Throw the box into the far basket and nothing else, and it springs home under the blot, with a green arc. It did so in every one of over 600 such throws, made at seven times from 0.5 s to 11 s.
- **Should the volume's button stay where it is on a phone?** At 390 by 800 or 844 by 390, start a trial on crossing 10 and tap "Vol. I". The tab of crossing 8 takes its place. A tap there 0.7 s later, meant to flip back, leaves the trial and opens crossing 8. One within 0.3 s is ignored.

### Tried, and found right

- The advice in 30,000 trials of the rules that were aimed at the baskets, sorted by what it said and checked for cases that it doesn't fit. I found none besides bug 2's kind.
- Obeying crossing 1's tips arrives, in 20 of 20 timings that answer within 2 s. It arrives too if the anvil is kept for last.
- The old recipe, in 1,080 more tries, with lobs from low to very high. Eight arrived, all on crossing 10, but each lost the microscope, so none kept to the recipe.
- A notebook with 30 long ghosts on every crossing. It takes 1.6 MB, aiming kept to 60 frames a second, and no frame took 0.3 s. Trials left for ten minutes after one or two throws didn't pile up a long ghost.
- Blocked storage, where play goes on under a warning. Going Back to an older copy of the page, which keeps a grade that was earned in a newer one.
- Escape with the pointer resting on a tab, closing Help by Escape, by Space and by a click outside it, Help over a result, dark mode, and turning a phone while a result shows.
- The audio starts even if the first key pressed is one that the browser doesn't count, such as Shift.

The sound still wasn't listened to, and no other browser or real phone was tried.
