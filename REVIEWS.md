# Reviews

## 2027-01-09, at 0267147

I found four bugs: three in the layout and one on the dance card. None loses a room or makes helium, and I found nothing that breaks the spec's three rules or a proved claim.

### What I tried

All of it was on the built site in Chromium, with a mouse, keys and an emulated touch screen. I didn't listen to the sounds.

- The ticket's seven cases, which gave its figures. Puffs at a full tank, an empty one, a limp balloon, a scrap and six o'clock. Hover heights after puffs, and a burst in the bouquet.
- About 9,000 random puffs, snips, ties, badges, drags, dozes, Undos, Redos, resizes and reloads, checking the kept room's links and helium after each. Every reload brought the room back. Helium rose twice outside Undo, Redo and Start over. The second time, with clicks logged, it was a click on "Go back to midnight", which is right. The first wasn't logged, and didn't recur in a longer run from the same seed.
- Three minutes of the rules' own random play, which passed.
- Two tabs, a kept room cut short, storage that refuses writes, and ten odd names on badges.
- The fullest room (281 ribbons, 1,650 badges), which took puffs, Undo and a reload at 12 to 14 frames a second with no GPU.
- Messages and notices in some 30 sizes of window, and a dozen with a touch screen.

### Bugs, worst first

**1. On an upright phone, a notice and the readout are printed over each other.**
- Input: a touch screen at 360 by 740 (in a test, `add_touch_screen()` before `visit`). Choose Helium, and tap Lemon once.
- Right: "Filled Lemon. It can lift 3.8 g, and one more puff would burst it." can be read, and so can the readout. That notice is the guest's warning before a burst.
- Seen: its second line, "puff would burst it.", runs 11 px into the readout's heading, partly under Lemon's picture and name. It's the same at 320, 375, 390 and 430 px wide. At 360 it also happens to the Helium and Badge hints, and to "0.5 g went back into the tank. Cherry can lift 1.6 g." With Helium chosen, the tip for "Fetch Pearl or Lemon" prints right through the heading. Without a touch screen, only that tip overlapped.

**2. "Snip one free" is given for a balloon that nothing was holding down.**
- Input: a first visit at 1280 by 800, with the vents off. Tap the top of Lemon, which knocks it down from the ceiling. A second later, before it's back, snip one link off its ribbon's end ("Snipped 18 links into 17 and 1."). By the keys, go to Lemon and press End, Shift with Down, 3 and Enter.
- Right: no feat. The tip asks for a hovering balloon, and README.md says that a feat isn't given when something that it needs is missing. Lemon lifts 3.3 g, its whole ribbon weighs 1.8 g and none of it was on the floor, so it was going back up anyway. The same snip without the bat earns nothing.
- Seen: "Done: Snip one free", once Lemon is back at the ceiling.

**3. On a sideways phone, a message covers buttons of the top bar.** The last closing note mentions this for 568 px.
- Input: a touch screen at 568 by 320. Open the page and reload it.
- Right: README.md says that a message lies over the title and the clock, or else over the top of the room.
- Seen: "Welcome back" leaves the title clear, and covers Doze an hour, Vents and most of Show loads. At 844 by 390 and 667 by 375 it covers a third of Doze an hour.

**4. Three messages at once can reach the tools or the readout.**
- Input: a touch screen at 360 by 700, and a kept night at 5:59 in which every balloon will have lift at six. Reload, and scroll to the bottom. "Welcome back" and two "Done" messages show together.
- Right: the ticket and README.md keep messages clear of the tools and the readout.
- Seen: the third covers the top 7 px of all five tools. At 844 by 290 it covers the top 16 px of the readout.

### For the owner to decide

README.md allows each of these, and I saw each happen.

- **Should Let out be refused while the tank is full?** Every night starts that way. Let Cherry out and fill it again: it's back at 1.6 g, but the tank has 11.5 g. The notice tells of the loss, and Undo takes it back.
- **Should a puff given to a limp balloon come back whole?** At 4:00, fill Lilac and let it out at once. Only 0.4 g goes back, since a moment's leak is rounded to a whole 0.1 g. The tank then has 11.9 g, which is one fill fewer. Thirty more rounds left 8.9 g.
- **Should "Bring one back" be this easy?** At midnight, let Lilac out and fill it again, and it's ticked.
- **Should the page say when it can't keep the room?** With storage refusing writes, two fills drew no warning. A reload brought back the room from before them, and said "The night goes on."
- **Should a replaced night be recoverable?** Start over asks nothing, and after a reload there's no Undo for it. Reloading a tab also swaps its night for that of a tab that was played later.
