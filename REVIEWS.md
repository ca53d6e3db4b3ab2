# Reviews

## 2027-01-08, at 090021a

Each input starts from the opening town. Houses and coats are numbered from 0, and times are seconds of town time after the page opens.

### Bugs

**1. A tie that sends the followed coat onward can be reported as "Nothing fits".**

- Input: at 37.5, paused, follow coat 3954 and turn on "Onward only". The card says "It's waiting for a new house." Tie its house, 430, to house 398, which has a signpost.
- Right answer: words that don't deny that a coat fits. The viewer did what the signpost asked, and the coat is now offered along that very tie.
- Seen: the page says "1 new tie. Nothing fits just now, but children grow.", while the card says "As things stand, Zola Bramford will get it." She wears it that winter.
- It's so of a signposted tie that clothes no more children, while the letters are out, with the switch on or off. At 37.5 that's 19 of coat 3954's 204 signposts, 35 of coat 175's 97, and 75 of coat 3's 204.

**2. A reshuffle that following has made needless still gets a gold letter, and is counted.**

- Input: touch nothing until 210.5, the start of autumn in year 26. Pause, follow coat 2672, in house 359's attic, and let time run.
- Right answer: no gold letter for Lina Woolcott, in house 394. Coat 2672 goes to Rosa Birchley, which frees coat 4043, in Lina's size and in her own attic. README.md says "A reshuffle that steering makes needless is never sent or counted", and the page says that gold letters "clothe one more".
- Seen: coat 4554 is offered to June Rookgate, and then passed on to Lina by a gold letter. The tally says "after 23 reshuffled offers", just as when no coat is followed. That winter Lina wears 4554, and 4043 is still in her attic.
- It's rare, and leaves nobody cold. Following each coat in a tied house's attic, in each autumn from year 22 to 33, gave at least ten such letters.

### For the owner to decide

- **Should the card say why a coat goes back with "Onward only" on?** At 37.5, follow coat 1397 and turn the switch on. The card still says only "As things stand, Anya Oakford will get it.", though it has been in her house, so the switch looks broken. README.md allows this, since a child would otherwise be cold. It's so of 522 coats at that moment.
- **Should turning the switch on and off again put every letter back?** At 37.5, follow coat 159, and turn it on and then off. Luca Hollyford's letter has changed from coat 252 to 2219, and Theo Woolwick's from 2219 to 777. The ticket says that with the switch off every coat goes where it goes today, which may or may not cover this. It's so of 2 of the 532 coats whose switch changes a letter then, and nobody loses a coat.
- **Should Escape close the card when it drops the needle's yarn?** One press does both, so someone who's steering by keyboard has to reopen the card.
- **Do these still stand?** README.md gives them, and you accepted them before a coat could be followed.
  - A reload loses every tie without warning, and now the followed coat too.
  - A late tie may clothe fewer: tying 100 to 80 clothes one more child at 37.5, and nobody at 42.
  - Attics fill without limit. With eight more ties for each house, one had 122 coats after three hours.

### What was tried

- Steering coats in eight towns, with from no changes to their ties up to 3,000, for 500 random ties, snips, turns of the switch, waits and skips each. The forecast, and a sample of the signposts and hearts, always agreed with what a real tie then did.
- Random steering on the page itself, whose card and tally agreed with a native copy of the world at each step.
- The built page in Chromium: weaving 600 ties at about 6 ms each after the first stroke, snipping all 159 old ties, and hurrying on to year 197. There was no panic, and memory stayed level. A double click on "Follow" doesn't press "Skip ahead".
- The followed coat's card in seven windows, from 320 by 568 to 1280 by 760. At 320 wide the toolbar runs off the right edge, but all of its buttons are in view.
- Two slips that were planted in a copy of world.stet: one ignores the followed coat while its switch is on, and one forgets the offers after each frame. That file's claims were still proved with each, so README.md now says that those jobs are only tested.
- Not tried: a real GPU or a real phone.
