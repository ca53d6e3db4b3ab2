# Reviews

The bugs in both of these reviews have since been fixed, and the owner has settled their questions. README.md has the rules as they now stand.

## 2027-01-08, at 090021a

Each input starts from the opening town. Houses and coats are numbered from 0, and times are seconds of town time after the page opens.

### Bugs

**1. A tie that sends the followed coat onward can be reported as "Nothing fits".**

- Input: at 37.5, paused, follow coat 3954 and turn on "Onward only". The card says "It's waiting for a new house." Tie its house, 430, to house 398, which has a signpost.
- Right answer: words that don't deny that a coat fits. The viewer did what the signpost asked, and the coat is now offered along that very tie.
- Seen: the page says "1 new tie. Nothing fits just now, but children grow.", while the card says "As things stand, Zola Bramford will get it." She wears it that winter.
- It's so of a signposted tie that clothes no more children, while the letters are out, with the switch on or off. At 37.5 that's 19 of coat 3954's 204 signposts, 35 of coat 175's 97, and 75 of coat 3's 204.

**2. A reshuffle that following has made needless still gets a gold letter, and is counted.**

- Input: touch nothing until 210.5, the start of autumn in year 26. Pause, follow coat 2672, in house 359's attic, and let time run.
- Right answer: no gold letter for Lina Woolcott, in house 394. Coat 2672 goes to Rosa Birchley, which frees coat 4043, in Lina's size and in her own attic. README.md says "A reshuffle that steering makes needless is never sent or counted", and the page says that gold letters "clothe one more".
- Seen: coat 4554 is offered to June Rookgate, and then passed on to Lina by a gold letter. The tally says "after 23 reshuffled offers", just as when no coat is followed. That winter Lina wears 4554, and 4043 is still in her attic.
- It's rare, and leaves nobody cold. Following each coat in a tied house's attic, in each autumn from year 22 to 33, gave at least ten such letters.

### For the owner to decide

- **Should the card say why a coat goes back with "Onward only" on?** At 37.5, follow coat 1397 and turn the switch on. The card still says only "As things stand, Anya Oakford will get it.", though it has been in her house, so the switch looks broken. README.md allows this, since a child would otherwise be cold. It's so of 522 coats at that moment.
- **Should turning the switch on and off again put every letter back?** At 37.5, follow coat 159, and turn it on and then off. Luca Hollyford's letter has changed from coat 252 to 2219, and Theo Woolwick's from 2219 to 777. The ticket says that with the switch off every coat goes where it goes today, which may or may not cover this. It's so of 2 of the 532 coats whose switch changes a letter then, and nobody loses a coat.
- **Should Escape close the card when it drops the needle's yarn?** One press does both, so someone who's steering by keyboard has to reopen the card.
- **Do these still stand?** README.md gives them, and you accepted them before a coat could be followed.
  - A reload loses every tie without warning, and now the followed coat too.
  - A late tie may clothe fewer: tying 100 to 80 clothes one more child at 37.5, and nobody at 42.
  - Attics fill without limit. With eight more ties for each house, one had 122 coats after three hours.

### What was tried

- Steering coats in eight towns, with from no changes to their ties up to 3,000, for 500 random ties, snips, turns of the switch, waits and skips each. The forecast, and a sample of the signposts and hearts, always agreed with what a real tie then did.
- Random steering on the page itself, whose card and tally agreed with a native copy of the world at each step.
- The built page in Chromium: weaving 600 ties at about 6 ms each after the first stroke, snipping all 159 old ties, and hurrying on to year 197. There was no panic, and memory stayed level. A double click on "Follow" doesn't press "Skip ahead".
- The followed coat's card in seven windows, from 320 by 568 to 1280 by 760. At 320 wide the toolbar runs off the right edge, but all of its buttons are in view.
- Two slips that were planted in a copy of world.stet: one ignores the followed coat while its switch is on, and one forgets the offers after each frame. That file's claims were still proved with each, so README.md now says that those jobs are only tested.
- Not tried: a real GPU or a real phone.

## 2027-01-08, at 43113f1

This one looks at what a gesture picks, which nothing proves. The code hasn't changed since the review above, so its two bugs and its questions still stand. Each input starts from the opening town, paused at 0, in a window of 1280 by 760 unless it says otherwise.

### Bugs

**1. Yarn that's dropped on a roof's heart can tie a different house.**

- Input: press "Whole town", and drag with Tie from house 100. House 123 shows three hearts. Let go on the center of the middle one.
- Right answer: 100 is tied to 123, and the page says "1 new tie, and 3 more children get coats.", as it does after a drop on that house's wall. The hearts are what the viewer aims at, and while dragging the page says "Each heart is a child that the tie would clothe."
- Seen: 100 is tied to 93, which is in the lane behind and has no heart. The page says "1 new tie. Nothing fits just now, but children grow." The only warning is that the yarn's end jumps to 93's roof.
- It's the same close up: at the opening zoom, drag from 125 to the one heart over 123. A wrong tie can also send coats, which are never called back. From 100, a drop on 215's right-hand heart clothes one child, where 215 shows two.
- By the houses' positions, the center of about one heart in 80 misses its house. With house 100 held, eight roofs have such a heart: 123, 207, 215, 240, 262, 408, 471 and 472.

**2. A touch on the large coat in the hoop opens some other coat's card.**

- Input: at the opening zoom, pan to house 100 and touch coat 1663, "The crimson striped coat". It's shown large, in a hoop beside its house. Touch the middle of that picture.
- Right answer: its card stays open. It's the only coat that can be seen there, and README.md says "A touch finds the coat that's drawn there".
- Seen: the card and the lit journey change to "The pink cross-stitch coat", which is in house 101's attic, hidden behind the hoop.
- It's the usual result. For every seventh coat at that zoom, a touch on the hoop's middle finds another coat (390) or none, which closes the card (177). It never finds the coat itself. A coat that isn't followed then has to be found in the crowd again.
- A drag goes through the hoop too. Follow 1663, and drag from its picture to the signpost on house 103. The page says "1 new tie, and 2 more children get coats.", but the tie is the hidden house's, and 1663 stays in its attic.

### For the owner to decide

- **Should the whole ribbon stand for its coat and its house?** From far away it hides them, and only its middle does. In a window of 390 by 760, follow coat 1663, close its card and press "Whole town". A finger's drag from the middle of the ribbon to the signpost on 161 sends the coat. One that starts 6 pixels to the right, still well inside the ribbon, ties a neighbor's house: the page says "1 new tie, and 1 more child gets a coat.", and the coat stays. In either window, a touch 4 pixels to one side of the middle opens another coat's card.
- **Should there be a plain way to give up a pointer's drag?** Escape only drops the needle's yarn, so with a mouse the tie is still made on letting go. Letting go over a panel ties the house that's hidden there: drag from 44 onto the tally, over house 9, and a coat is sent.
- **Should two children of one house have the same name?** Coat 40's card lists Femi Mossley in year 13 and again in year 18, which reads as one child growing back into a size. 412 of the 3,968 coats list a name twice, and 51 of the 486 houses have two children of one name at once, whom a forecast can't tell apart.

### What was tried

All of this found nothing more. It was on the built page in Chromium, apart from the last line.

- About 9,000 random steps, with a mouse or up to three fingers, and with keys, huge turns of the wheel, buttons, and windows from 60 by 40 to 2560 by 300. There was no panic, and no panel went blank.
- Weaving 1,100 ties with a coat followed and "Onward only" on, and then snipping 116 in two strokes while the letters were out. The slowest move of the pointer took under 0.2 s.
- Crashing the browser's GPU process. The town went on from where it was. After a second crash, ten seconds later, the page said "This page needs WebGPU." for the quarter of a minute that it was watched. That may be Chromium withholding its GPU, and wasn't looked into.
- A pinch that starts with Snip chosen, going straight from one card to another 60 times, the keyboard's focus after a skip into the quilt, and the tally and toolbar in seven short or narrow windows.
- In a native build at 37.5: 21 strokes of the scissors across the whole town, and snipping each old tie and tying it again. No gold letter was counted without being sent, and tying again always restored the number clothed.

Not tried: a real GPU, a real phone, or any other browser.
