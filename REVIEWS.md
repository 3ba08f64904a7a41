# Reviews

## 2027-01-09, at 0267147

I found four bugs: three in the layout and one on the dance card. None loses a room or makes helium, and I found nothing that breaks the spec's three rules or a proved claim.

### What I tried

All of it was on the built site in Chromium, with a mouse, keys and an emulated touch screen. I didn't listen to the sounds.

- The ticket's seven cases, which gave its figures. Puffs at a full tank, an empty one, a limp balloon, a scrap and six o'clock. Hover heights after puffs, and a burst in the bouquet.
- About 9,000 random puffs, snips, ties, badges, drags, dozes, Undos, Redos, resizes and reloads, checking the kept room's links and helium after each. Every reload brought the room back. Helium rose twice outside Undo, Redo and Start over. The second time, with clicks logged, it was a click on "Go back to midnight", which is right. The first wasn't logged, and didn't recur in a longer run from the same seed.
- Three minutes of the rules' own random play, which passed.
- Two tabs, a kept room cut short, storage that refuses writes, and ten odd names on badges.
- The fullest room (281 ribbons, 1,650 badges), which took puffs, Undo and a reload at 12 to 14 frames a second with no GPU.
- Messages and notices in some 30 sizes of window, and a dozen with a touch screen.

### Bugs, worst first

**1. On an upright phone, a notice and the readout are printed over each other.**
- Input: a touch screen at 360 by 740 (in a test, `add_touch_screen()` before `visit`). Choose Helium, and tap Lemon once.
- Right: "Filled Lemon. It can lift 3.8 g, and one more puff would burst it." can be read, and so can the readout. That notice is the guest's warning before a burst.
- Seen: its second line, "puff would burst it.", runs 11 px into the readout's heading, partly under Lemon's picture and name. It's the same at 320, 375, 390 and 430 px wide. At 360 it also happens to the Helium and Badge hints, and to "0.5 g went back into the tank. Cherry can lift 1.6 g." With Helium chosen, the tip for "Fetch Pearl or Lemon" prints right through the heading. Without a touch screen, only that tip overlapped.

**2. "Snip one free" is given for a balloon that nothing was holding down.**
- Input: a first visit at 1280 by 800, with the vents off. Tap the top of Lemon, which knocks it down from the ceiling. A second later, before it's back, snip one link off its ribbon's end ("Snipped 18 links into 17 and 1."). By the keys, go to Lemon and press End, Shift with Down, 3 and Enter.
- Right: no feat. The tip asks for a hovering balloon, and README.md says that a feat isn't given when something that it needs is missing. Lemon lifts 3.3 g, its whole ribbon weighs 1.8 g and none of it was on the floor, so it was going back up anyway. The same snip without the bat earns nothing.
- Seen: "Done: Snip one free", once Lemon is back at the ceiling.

**3. On a sideways phone, a message covers buttons of the top bar.** The last closing note mentions this for 568 px.
- Input: a touch screen at 568 by 320. Open the page and reload it.
- Right: README.md says that a message lies over the title and the clock, or else over the top of the room.
- Seen: "Welcome back" leaves the title clear, and covers Doze an hour, Vents and most of Show loads. At 844 by 390 and 667 by 375 it covers a third of Doze an hour.

**4. Three messages at once can reach the tools or the readout.**
- Input: a touch screen at 360 by 700, and a kept night at 5:59 in which every balloon will have lift at six. Reload, and scroll to the bottom. "Welcome back" and two "Done" messages show together.
- Right: the ticket and README.md keep messages clear of the tools and the readout.
- Seen: the third covers the top 7 px of all five tools. At 844 by 290 it covers the top 16 px of the readout.

### For the owner to decide

README.md allows each of these, and I saw each happen.

- **Should Let out be refused while the tank is full?** Every night starts that way. Let Cherry out and fill it again: it's back at 1.6 g, but the tank has 11.5 g. The notice tells of the loss, and Undo takes it back.
- **Should a puff given to a limp balloon come back whole?** At 4:00, fill Lilac and let it out at once. Only 0.4 g goes back, since a moment's leak is rounded to a whole 0.1 g. The tank then has 11.9 g, which is one fill fewer. Thirty more rounds left 8.9 g.
- **Should "Bring one back" be this easy?** At midnight, let Lilac out and fill it again, and it's ticked.
- **Should the page say when it can't keep the room?** With storage refusing writes, two fills drew no warning. A reload brought back the room from before them, and said "The night goes on."
- **Should a replaced night be recoverable?** Start over asks nothing, and after a reload there's no Undo for it. Reloading a tab also swaps its night for that of a tab that was played later.

## 2027-01-09, a second look, at 0e8db6a

I found four more bugs: two in what the pointer picks, one on the dance card and one in the layout. None loses a room or makes helium, and none breaks the spec's three rules or a proved claim. The code hasn't changed since the review above, so its bugs and questions still stand.

### What I tried

All of it was on the built site in Chromium, with a mouse, keys and an emulated touch screen. Apart from the bugs below, it all worked.

- Which balloon is picked, against which is painted under the pointer. Picking in a scrolled page, and in windows of 3440 by 700 and 700 by 2000.
- Tying a spent balloon from several places on its ribbon. Letting go outside the room, a second finger and a cancelled touch.
- The keys after the focused button is disabled or removed, in the name field and with the help open. A name typed through an input method.
- All 50 steps of Undo and Redo, and both in mid-doze. A reload in mid-doze and in mid-knot, and leaving the page and coming Back.
- Storage that's blocked outright, plain HTTP, a damaged dance card, its tenth feat, and feats earned in two tabs.
- All twelve balloons in one bunch through three dozes, one with the processor slowed six times. High contrast, and the six o'clock card in 19 sizes of window.
- The real audio output, measured and not listened to. A bat, a snip, a tie, a badge, both hisses and a pop each give a signal, and none clips. A refused puff and a bat with Sound off give none.

### Bugs, worst first

**1. A spent balloon gets in the way of its own tie, which is refused for a false reason.**
- Input: a first visit at 1280 by 800, with the vents off. Let Lilac out once, or doze an hour, so that it weighs 0.1 g, and let it settle. Choose Tie, and press on Lilac's ribbon two or three links from its neck, which is just under the balloon. Drag for a second or so to Cherry's ribbon, 70 cm above the floor, and let go.
- Right: "Tied to Cherry's ribbon." README.md says to drag one ribbon onto another, and refuses a tie only at a neck or of a ribbon to itself. It's also what the tip for "Carry a spent balloon" asks for.
- Seen: Lilac floats along under the pointer. The page says "That would tie a ribbon to itself.", drops the ribbon and makes no knot. It's the same with two clicks, and with a finger at 844 by 390. The tie was made when Lilac had swung clear, when it weighed 0.6 g, and when it was held farther down.

**2. A click on the edge of one balloon gives the puff to its neighbor.**
- Input: a first visit at 1280 by 800, with the vents off. Let the bouquet settle for ten seconds, choose Fill, and click on Silver, 25 px to the right of its middle. Only Silver is painted there, and Blush begins 6 px farther on.
- Right: Silver is filled, since README.md gives the puff to "the balloon that you pick".
- Seen: "Filled Blush. It can lift 2.2 g." The outer 4 px of Silver on that side pick Blush, and the outer 4 px of Gold pick Silver. Undo takes the puff back.

**3. "Snip one free" isn't given when the freeing cut is made by trimming the ribbon's end.**
- Input: a first visit at 1280 by 800, with the vents off. Fill Sky once, and wait seven seconds. With the keys on Sky, choose Snip, and press End and Enter five times. Sky still hovers, on 30 links. Press End and Enter once more ("Snipped 30 links into 29 and 1."), and wait half a minute.
- Right: the feat. That cut is a link above the floor, on a hovering balloon's ribbon, and the balloon then reaches the ceiling, which is all that the tip asks.
- Seen: Sky stays against the ceiling, and nothing is ticked. With End, Up and Enter for the last snip, the cut and the notice are the same, and the feat is given.

**4. In a short, narrow window, the six o'clock card is cut off.**
- Input: a touch screen at 320 by 454, about what a small phone has left under its browser's bars. Doze to six.
- Right: the whole card can be read, and its button pressed.
- Seen: the card ends partway down the line that says what's left in the tank, and none of "Go back to midnight" shows. At 360 by 500 only the top 5 px of the button show, and at 360 by 520 half of it. With a mouse at 427 by 267, which is 1280 by 800 zoomed to 300%, its words are cut off too. Start over, in the top bar, still does the same job.
