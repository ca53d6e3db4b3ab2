# Hand Me Down

This page shows how far one coat can go. More than two thousand children in a town sewn from cloth keep outgrowing their coats, and each autumn the spare ones travel along the red yarn between cousins' roofs. The town has more coats than children, but too few ties. You draw more, and see who gets warm.

## Run it

It's written in Stet, and needs a browser that has WebGPU.

    stet run      # serves the page at http://127.0.0.1:8080
    stet prove    # proves the claims, in about a minute
    stet test     # runs the tests, in about 18 minutes on four cores with no GPU

Most of the tests' time is spent in Chromium. To run just one file's, name it, as in `stet test site/src/world.tests`.

Every visit opens on the same town, in the autumn of its 21st year, so you can try this:

1. Run `stet run`, open the address, and press Pause (the two bars) within 15 seconds.
2. Press "Whole town", which is the toolbar's last button.
3. Drag from the house in the town's top left corner to the one on its right. The page says "1 new tie, and 2 more children get coats."
4. Press "Farthest-traveled coat". Its journey lights up, and a card opens for "The yellow cross-stitch coat".
5. Press "Follow", and then "Skip ahead". The date is now "Autumn, year 23", and the card says "Worn out, it's now square 1,220 of the quilt."

## Use it

- **Tie** two houses by dragging from one to the other. Hearts show which ties would clothe somebody.
- **Weave** ties every house that you sweep past, and **Snip** cuts the yarn.
- **Touch any coat,** on a child, in an attic, on the yarn or in the quilt, to light up its whole journey and open its card. A button on the tally, the panel of counts, finds the one that has gone farthest. From the card you can **follow** it, and steer it across town.
- **Look around** by dragging the ground, with Move, or with the arrow keys. Scroll or pinch to zoom. The years can be paused or hurried.
- **With a keyboard,** Tab to the town, and a needle stands in for the pointer. Shift and the arrows move it, Space starts or ends a drag, and Enter touches a coat. + and - zoom.

## Rules that must always hold

These come before every other rule. They're proved for any town, whatever you do to it.

1. **Every coat is in exactly one place:** on one child, in one attic, on the way to one child, or in one square of the quilt. No child has two, and none is ever lost.
2. **Nobody wears or is sent the wrong size,** even if they grow while a coat is on its way.
3. **Each matching clothes as many children as the direct ties allow,** and nobody has a coat taken from them to do it. A child can only be sent a coat from their own attic, or from one that's tied directly to their house. This holds for the offers, for the sending, and again after each tie, snip, follow or turn of the switch. Once the coats have set off, it's about those that are left.
4. **A child who's offered a coat is sent one,** though it may be another, unless the tie that their offer needs is snipped. That the offers last while time passes is only tested.
5. **A coat only changes house along a tie** that stands when it's sent, which can be a few seconds before it's seen to leave. Its journey has no gaps, even in the years before the page opens.
6. **A coat stays on its child until it's outgrown or worn out.** An outgrown one goes to that child's own attic. Winter only scuffs the coats that are worn, and just those that wear out go to the quilt.
7. **A coat keeps its past.** Its size never changes, its wear and its journey are only added to, and whoever is wearing it is that journey's last stop. A square stays in the quilt for good.
8. **Each winter counts every coat that was sent,** and ends with none on its way. Even the latest has that year on its journey, and that winter's scuffs.

## The other rules

A rule that begins with **Proved** is proved, to the end of its bullet. All the others are only tested.

### The year

- A year takes 44 seconds. In spring the coats are patched, and the worn-out ones join the quilt around the town. In summer the children grow, outgrown coats go up to the attics, and new ones are sewn. In autumn coats are offered by letter, and then sent. In winter the children with no coat shiver, and a house lights up if everyone in it is warm.
- Each of those chores is due once a year, in order. The swap is on from the offers until spring.
- **Proved:** Children grow at their own rates. One who outgrows the largest of the six sizes leaves, and the household has a toddler in their place.
- **Proved:** New coats make up the town's supply, but are never more than the children who have none.
- One coat is sewn for each that goes to the quilt, at the home of a child who needs it.
- Every coat that's sent is seen to land by spring. It only hurries if it has to.
- Two children of one house may share a name.

### Ties

- **Proved:** A tie runs both ways, and tying or snipping one changes no other.
- A roof has a heart exactly when a tie to it would clothe somebody, even by a reshuffle. Each heart is a child. There are no more than the tie would clothe, and no fewer than it would without reshuffling.
- A tie that's drawn while the letters are out can still reshuffle them. One that's drawn after the coats have set off never calls a coat back, so it may clothe fewer than if it had been drawn sooner.
- For five seconds after a drag, the page says what it did. A tie says how many more children it clothes, and that winter counts them all. One in spring or summer is "ready for autumn", and one from then until the letters go out is "in time for this autumn's letters". A weave that spans both goes by the latest of those ties.
- A snip withdraws the offers that needed its tie, but a coat that has been sent still arrives.
- **Proved:** A coat that's between two houses has a tie or cut yarn there, and there's only cut yarn where a coat is on its way with no tie.
- Cut yarn is faded, and can't be snipped again. Tying its houses makes it an ordinary tie.

### Letters

- Each offer has a letter, and the coats that set off are the ones that the letters promised. A child counts as having a letter once the offers are made, though it may be three seconds before it's seen to leave.
- A coat that's new to a house is offered before one that has been there.
- **Proved:** Matching again changes no offer that still stands, unless that clothes more. Steering the followed coat may then change others, and perhaps more than it has to.
- **A gold letter is a reshuffle:** it passes an offered coat on to another child, to clothe one more. The tally counts them, and one that has gone out stays counted. A coat that a snip frees is offered afresh by a white letter, and a letter that changes just for the followed coat is white too.
- **Proved:** No child is offered a coat by a reshuffle while another that they may have is offered to nobody, unless that's the followed coat and it's waiting.
- So if steering leaves a coat spare in a child's reach, a letter that then goes out to that child is white, though it's for the coat that they'd have had anyway. Following a coat before the letters go out can therefore lower the year's count.

### Following a coat

- **Proved:** One coat is followed at a time, until you stop, follow another, or it joins the quilt. None in the quilt can be followed. Stopping changes no offer and no coat.
- **Proved:** In every matching, a followed coat in an attic goes to a child whenever one in reach needs its size, unless it's waiting. Of the children whom rules 3 and 4 leave possible, it goes to a house that it has never been in, then to the farthest, then to the lower-numbered house, and there to the tallest child. That can change who gets a coat, among those who have no offer yet.
- The farthest house is measured from the coat's attic, in the card's whole meters. Houses are numbered from left to right along each lane, from the top lane down.
- The coat wears a ribbon, its letter goes out first, and a button on the tally reopens its card. Choosing again with nothing changed moves no letter.
- From the start of autumn until spring, while it's in an attic, its card names the child who'll get it, or says that it's waiting, or that nobody in reach needs it. A roof then has a signpost exactly when a new tie from the coat's house would send it there.
- If a tie that's drawn while the letters are out clothes no more children, but changes who'll get the coat or whether it waits, the page says "1 new tie, and the followed coat changes course." A weave says so if any of its ties does, with its own count, even if others of them clothed more children.
- **Proved:** "Skip ahead" stops with the coat in an attic or the quilt.
- It always moves time on, to the next such start of autumn, and pauses there. The town ends up just as if you had waited, and "Hurry" stays as it was.

### Onward only

This switch is on the followed coat's card.

- **Proved:** It's off whenever you start following a coat, and then only changes when you turn it. Turning it never calls back a coat that has set off.
- **Proved:** The coat waits in its attic just when the switch is on, it has been in the house of every child in reach who needs it, and rules 3 and 4 can be kept without it. The house that it's in now counts as one of those. With the switch on, it only goes back to an old house if those rules need it to.
- While it waits, another spare coat goes in its place, by a chain of changed offers if need be. Its card says "It's waiting for a new house." until that coat has set off, and then says that nobody needs it.
- If it has to go back, its card names the child and adds "It can't wait, or a child would go cold." That's common while ties are few. In the autumn of year 22, it's so of 510 of the 1,042 coats that would go to an old house if they were followed.
- Turning the switch on and off needn't put other coats' letters back.

### What a gesture picks

This is the same with a pointer, a finger or the needle, at any zoom.

- A touch finds the coat that's drawn there. Tie and Weave take hold of a house anywhere on its walls or roof. The scissors cut just the yarn that they touch, and moving the camera is never taken for a stroke.
- Yarn that's let go on a heart or a signpost ties that roof's house, and the yarn's end shows so beforehand. Where things overlap, the top one counts: hearts, then signposts, then the ribbon, then the hoop in which a lit coat is shown large.
- The whole of a hoop or a ribbon stands for its coat, so a touch there opens its card or leaves it open. With Tie, at either end of a drag, it stands for the house whose attic or child has the coat. A coat that's on its way or in the quilt has no house, so nothing is tied, and a drag from there moves the view. Weave and Snip pay no heed to any of these.
- Letting go over a panel ties the house under it.
- To give up a drag, let go where it began. A heart or a signpost on that very spot still counts, so move off it until the loose yarn goes. Escape closes the card and drops the needle's yarn, but not a pointer's.

### What's shown

- **Proved:** The numbers behind the tally's four counts and its chart are right, and a coat has a patch for every four scuffs. A journey's houses are the one where the coat was sewn, then each wearer's in order, and then any that it's on its way to.
- The picture and the panels agree with the town, and each coat is drawn once. A journey's trips between the same two houses fan out.
- From far away in autumn, each child with no coat is a blue dot, which has a white middle if a coat is on its way.
- In any window, the camera brings a lit journey clear of the panels, and "Whole town" does the same for every house.
- A card scrolls inside its border, and says "more" while there's more below. Its title, its buttons, its switch, its forecast and where the coat is now all stay in view, and the switch stays put as the forecast grows.

## How far the proofs and tests go

The proofs are of the town's lists and numbers, and cover the matching's search itself and not just a check of its answer. They stop in these places:

- None says what's drawn, what a panel shows, or what a gesture picks. That includes a letter's color.
- They're about calls that return. That the calls do return, without a panic, is only tested. A few conditions are checked at run time, such as that a tie's houses exist.
- The town is proved to do just the chores that the calendar lists, in order, but the calendar is only tested.
- Finding the followed coat in its attic and measuring from there is only tested. So is the size of the town's supply of coats, and that the town never reshuffles for nothing as it goes from one matching to the next.

The tests take the town through years in which ties come and go at random, and compare it with a plain model of the swap. They check small matchings by trying every plan, and check hearts, signposts and forecasts by really drawing the ties. In Chromium they work the page by pointer, finger and keyboard, in windows of many sizes, and read back its words and pixels. Nothing has been tried on a real GPU, a real phone or another browser.

## Limits

- Nothing is saved, so a reload loses the ties and forgets the followed coat. A snip has no undo.
- Attics have no limit, so with many ties they get crowded. With eight more ties for each house, one attic had 117 coats after an hour. Past about 140, some show less than a pixel and can't be touched. Idle coats also count toward the supply, so about one year in three had too few coats of some size.
- The town never starts afresh by itself. Every coat is kept, so it slows down over hours. In a native build, a tie took 6 ms at first, 7 ms after an hour and 49 ms after eight.
- The chart is left out of a window that's 900 pixels wide or less, or 480 high or less. At 320 wide the toolbar runs off the right edge, though its buttons are all in view.

## The code

It's all in site/src, apart from site/style.css.

- rules/ has the town and its matching, with most of the claims. It uses whole numbers only, and knows nothing of the picture. rules/letters.stet says why a letter is gold.
- world.stet takes the town through its calendar, stage.stet gives each child and coat a trip to where it belongs, and outlook.stet works out the followed coat's fate.
- play.stet has the page's state and its gestures, aim.stet says what the pointer is on, and hand.stet says what a drag does.
- draw/ has the shaders, starting from scene.stet. panels/ has the text, and panels/sizes.stet has the numbers that must match style.css.
- helpers/ has all that the tests share, including their clock and the plain model.

The page uses Stet's look, icons, tooltips and extra/gestures. It leaves out extra/zoomable, which scales a finished picture and takes every drag, where this one is redrawn at each zoom and is dragged on to tie yarn. It also leaves out dialog, since a coat's card mustn't block the town, and toasts, since a run of quick ties reads better on one line than as a stack of notices.
