# Reviews

## 2027-01-08, at d198b7e

Times are from the start of the trial, and targets are points on the 1280 by 720 sheet. Each bug was seen in the built page, in Chromium.

### Bugs, worst first

**1. A double click on "Try again" or "Next crossing" throws away the next trial's first piece.**

- Input: in a window of 1280 by 800, end a trial on crossing 1, such as by throwing the anvil at (465, 300). Double-click "Try again", with the clicks about 0.15 s apart. Or arrive, and double-click "Next crossing".
- Right: a new trial with everything in his arms, as after one click. The player pressed a button, and never aimed. The ticket asks for the same care over a quick second press of Skip.
- Seen: the new trial opens with the anvil in the air, thrown at where the button was, and it's lost. Starting over then leaves a ghost, "Trial 2: abandoned for tea." On a phone of 844 by 390, a double tap on "Next crossing" drops the anvil on his head, so crossing 2 has "Trial 1: anvil returned." before it has been played. There a double tap on Help's "Back to the experiment" throws a piece too.

**2. When a throw kicks him over the peg, the advice blames weight behind him, though there is none.**

- Input: on crossing 1, throw everything at the far basket, (1075, 430): the microscope at 1.5 s, the globe at 2.5 s and the anvil at 4.3 s. Any time from 4.1 s to 4.7 s does for the anvil.
- Right: advice that's true of the trial. Nothing was thrown backward, and the near basket is empty. It was the kick of the last throw forward that sent him over.
- Seen: "Trial 1: went the wrong way.", and "Too much weight went behind him too soon. Let him roll further first.", above three tags that all come to say "far basket". In the random trials below, every throw had been forward in 130 of the 625 that got this advice.

**3. A quick second press of Skip, made with Space, throws what he has just picked up.**

- Input: on crossing 7, throw the magnet at (835, 479) at 1.5 s. At 2.0 s, Tab to Skip, and press Space twice, 0.15 s apart.
- Right: he's left holding the magnet, as after a double click. README.md says that a second press is harmless, and that the skip stops there to save the player that throw.
- Seen: the first press skips to the pickup, and the second throws the magnet at wherever the pointer was left, or else into the far basket. He crashed both times, at 1.34 m/s and at 1.82 m/s.

### For the owner to decide

- **Should a green arc warn that the throw will cost the trial, or a mark?** It speaks only of landings and knocks on the head. The anvil's arc in bug 2 is green, and the throw ends the trial at once. On crossing 14, throw the box at (1110, 410) at 0.7 s, the ice at (1120, 360) at 1.9 s and the thesis at (1060, 440) at 12.2 s. That last arc is green, but he arrives before it lands, for an A in place of an A+.
- **Should a kick tip him over a peg that he has only just left?** In bug 2, the same throw is harmless at 4.0 s, since a peg that he leans on takes any kick, and at 4.8 s. At 4.1 s it ends the trial, though he still seems to be on the peg and his speed reads 0.00 m/s.
- **Should a skip stop at a pickup?** README.md asks this too. The ticket says that one press goes to the end, and on crossing 7, as in bug 3, it doesn't. Play goes on at once, with him already rolling.
- **Should Help list the keys in a narrow window?** At 700 wide it lists none, so S is missing too. At 800 it does.
- **Does it matter that two tabs can overwrite each other's result?** When two windows ended trials within about 5 ms, the notebook kept just one, with no warning. At 20 ms apart it kept both. One player could hardly do that, so it isn't counted as a bug.

### Tried, and found right

- 200,000 random trials of the rules, over all fifteen crossings. None panicked or failed to end. The longest stretch to skip was 109 s. No one who was stranded would have arrived, or picked anything up, in another minute.
- 646 random trials in Chromium, in each of which the last throw did what its arc's label said.
- Cases 1 to 5 of the ticket, and a wait of 97 s on crossing 3, both skipped and watched. The saved notebooks were identical, and no skip took 0.1 s.
- A double click and a double tap on Skip, R and E under Help, a capital S, leaving in mid-trial and coming Back, a saved notebook that was cut short, and full storage.

The sound wasn't listened to, and no other browser was tried.
