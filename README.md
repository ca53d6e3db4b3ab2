# Hand Me Down

A town sewn from cloth, where more than two thousand children keep outgrowing their coats. Each summer the outgrown coats go up to the attics. Each autumn they're offered to other children by letter, and then travel along the red yarn between cousins' roofs. A gold letter is an offer that was reshuffled to clothe one more. In winter the children with no coat shiver, and a house lights up if everyone in it is warm. In spring the coats are patched, and the worn-out ones join the quilt that grows around the town.

The town has more coats than children, but too few ties.

- **Tie** two houses by dragging from one to the other. A roof shows hearts if that tie would clothe somebody, even by a reshuffle. Each heart is a child, and reshuffles may clothe still more.
- **Weave** through every house that you sweep past, or **snip** the yarn.
- **Touch any coat,** on a child, in an attic, on the yarn or in the quilt, to light up its whole journey. Trips between the same two houses fan out. A button finds the one that has gone farthest.
- **Follow** a coat from its card, and steer it across town. It wears a ribbon, and goes first in the swap. Signposts show which ties would take it onward, and **Skip ahead** jumps to the next autumn in which it can be steered. **Onward only** has it wait for a new house.
- Scroll or pinch to zoom, and drag the ground or use the arrow keys to look around. From far away in autumn, each child with no coat is a blue dot, which has a white middle if one is on its way. A year takes 44 seconds, and can be paused or hurried.
- **With a keyboard,** Tab to the town, and a needle stands in for the pointer. Shift and the arrows move it, Space starts or ends a drag, Escape drops the yarn, and Enter touches a coat. + and - zoom.

It's written in Stet, and needs a browser that has WebGPU. Nothing is saved, so each visit opens on the same town, in its 21st year.

    stet run      # serves the page
    stet prove    # proves the claims
    stet test     # runs the tests, which takes a few minutes with a GPU that's drawn in software

## What a gesture picks

This is the same with a pointer, a finger or the needle, at any zoom.

- **Yarn that's let go on a heart or a signpost** ties that roof's house, and the yarn's end shows so beforehand. Where they overlap, the one on top counts, and hearts are drawn over signposts.
- **The whole of a coat's hoop or ribbon stands for that coat,** and a touch there opens its card or leaves it open. The ribbon is drawn over the hoop.
- **With Tie, each stands for the house** whose attic or child has the coat, at either end of a drag, unless you let go on a heart or a signpost that's drawn over it. A coat that's on its way or in the quilt has no house, so nothing is tied, and a drag from there moves the view. Weave and Snip pay no heed to any of these.
- **Letting go over a panel** ties the house under it. **To give up a drag,** let go where it began. If a heart or a signpost is drawn on that very spot, it still counts, so move off it until the loose yarn goes.

## Following a coat

- **One coat is followed at a time,** until you stop, follow another, or it joins the quilt. A button on the tally reopens its card. If no coat is ever followed, none of this changes the town.
- **It goes first.** While the swap is on, a followed coat in an attic is offered or sent whenever a child in reach needs its size, unless it's waiting for a new house. The matching still clothes as many as the ties allow, and every child whose letter still stands keeps a letter, though it may be for another coat.
- **Among the children that this leaves possible,** it goes to a house that it has never been in before one that it has, then to the farthest from its attic in the card's whole meters, then to the lower-numbered house, and there to the tallest child.
- **With "Onward only" on,** it waits in its attic if it has been in the house of every child in reach who needs it, counting the house that it's in now. Another spare coat goes in its place, by a chain of changed offers if need be. Among new houses it chooses as usual. The switch is off whenever you start following a coat, and never calls back one that has set off.
- **It never waits at a child's expense.** If no other coat can go in its place, it goes back to a house that it has been in, just as with the switch off. Its card then names the child, and adds "It can't wait, or a child would go cold." The brief's rule that each matching clothes as many as the ties allow comes before the switch. That's common while ties are few: in the autumn of year 22, it's so of 510 of the 1,042 coats that would go to an old house if they were followed.
- **While the letters are out,** it's chosen for again at each follow, tie, snip or turn of the switch. Letters that change just for this aren't gold, and aren't counted as reshuffles. Turning the switch on and off needn't put other coats' letters back. Stopping changes no offer. Once the coats have set off, a tie sends it first of those that are left.
- **From the start of autumn until spring,** while it's in an attic, its card names the child who'll get it, or says that nobody in reach needs it, or else that it's waiting for a new house. Once another coat has set off in its place, nobody needs it. A roof has a signpost exactly when a new tie from the coat's house would send it there.
- **A tie that steers it says so.** If one that's drawn while the letters are out clothes no more children, but changes who'll get the coat or whether it waits, the page says "1 new tie, and the followed coat changes course." A weave says so if any of its ties does, with its own count, even if others of them clothed more children.
- **Skip ahead** always moves time on, to the next start of autumn at which the coat is in an attic or the quilt, and pauses there. The town ends up just as if you had waited, and the switch stays as it is.

## Its rules

### Proved

These hold of any town and any ties. They're in site/src/rules.

- **Every coat is in exactly one place:** on one child, in one attic, on the way to one child, or in one square of the quilt. No child has two, none is ever lost, and none is cut up before it's worn out (town.stet).
- **Nobody wears or is sent the wrong size,** even if they grow while a coat is on its way (town.stet).
- **A coat stays on its child until it's outgrown or worn out.** An outgrown one goes to that child's own attic. Winter only scuffs the coats that are worn, and sends those that wear out to the quilt (town.stet).
- **A coat keeps its past.** Its size never changes, its wear and its journey are only added to, and whoever is wearing it is that journey's last stop. A square stays in the quilt for good (town.stet).
- **A matching clothes as many children as the direct ties allow.** A child can only be sent a coat from their own attic, or from one that's tied directly to their house. No other way of sharing out those attics would clothe more, and nobody has a coat taken from them to do it (swap.stet). It's the search itself that's proved, and not a check of its answer (matching.stet).
- **Matching again changes no offer that still stands, unless that clothes more,** and everyone who had one still has one (matching.stet). Following a coat may then change more offers, and nothing proves that it changes as few as it could.
- **No matching gives a child a coat by a reshuffle while another that they may have is offered to nobody,** unless that's the followed coat and it's waiting (swap.stet). That just the reshuffled offers get gold letters is only tested.
- **Following a coat keeps the matching fair,** with "Onward only" on or off: it still clothes the most that the ties allow, and every child whose offer stands still has one (swap.stet). Among children who have no offer yet, it can change who gets a coat.
- **The followed coat goes to a child whenever one in reach needs it,** unless it waits. It goes to the best child that a fair matching allows: by new house, then distance, then house number, then height (swap.stet, followed.stet).
- **With "Onward only" on, it waits just when** no child in a new house needs it, and a fair matching can do without it. It may still go back to an old house, but only if every fair matching needs it. With the switch off, it never waits (swap.stet).
- **Children grow at their own rates** (town.stet), and **new coats make up the town's supply,** but are never more than the children who have none (sewing.stet).
- **A tie runs both ways,** and tying or snipping one changes no other (ties.stet).

These hold of the town as the page takes it through its years, whatever is tied or snipped.

- **A coat only changes house along a tie** that stands when it's sent, which can be a few seconds before it's seen to leave. Its journey has no gaps. That includes the years before the page opens (world.stet, founding.stet).
- **A coat that's between two houses has a tie or cut yarn there,** and there's only cut yarn where a coat is on its way with no tie (world.stet).
- **The offers clothe the most that the ties allow, and so do the coats that set off.** That's so again after each new tie, snip, follow or turn of the switch. Once the coats have been sent, a tie only clothes the most that it can with those that are left (world.stet).
- **A child who's offered a coat is sent one,** unless the tie that their offer needs is snipped. It's proved that nothing else that you do takes the offer away, and that the sending honors it (world.stet). That the offers last while time passes is only tested.
- **The followed coat goes first, or waits, in every matching:** for the offers, for the sending, and at each new tie, snip, follow or turn of the switch while the swap is on. Stopping changes no offer and no coat (world.stet). That rests on finding the coat in its attic and measuring from there, which is only tested.
- **A coat stays followed** until you stop, follow another, or it joins the quilt, and none in the quilt is followed (world.stet).
- **"Onward only" is off when a coat is first followed,** and then only changes when it's turned. Turning it only moves coats that are in attics (world.stet).
- **Skip ahead stops with the coat in an attic or the quilt** (skipping.stet). When it stops is only tested.
- **Each winter counts every coat that was sent,** and ends with none on its way. Even the latest has that year on its journey, and that winter's scuffs (world.stet).
- **The houses of a journey** are the one where the coat was sewn, then each wearer's in order, and then any that it's on its way to (journey.stet).
- **The numbers behind the picture:** the tally's four counts (rules/town.stet), the chart's percentages (chart.stet), and a patch for every four scuffs (draw/coats.stet).

### Where the proofs stop

- They're about calls that return. That they do return, without a panic, is only tested. A few conditions are checked at run time, such as that a tie's houses exist.
- They take the calendar's word for when each chore is due and when the swap is on. World is proved to do just the chores that the calendar lists, in order, but the calendar is only tested.
- It's only tested that a child is sent the very coat that their letter promised, and that World never reshuffles for nothing. So are the size of the town's supply of coats, the number that a tie reports, and the hearts.
- They end at the lists and numbers above. None says what's drawn, what a panel shows, or which house or coat a gesture picks. So the card's forecast, a tie's words, the signposts and the letters' colors are only tested.

### Only tested

Those marked † are tested through years in which ties come and go at random.

- In any year, each chore is due once and in order, and the swap is on from the offers until spring.
- Each autumn has its swap, which clothes as many as a plain model does, and a tie reports how many more it clothed.†
- Every coat that's sent is seen to land by spring, and the winter counts all the children that ties were said to clothe.† A coat only hurries if it has to.
- Each year the children grow, the winter is recorded, and one coat is sewn for each that goes to the quilt, at the home of a child who needs it.
- Each offer has a letter, gold ones only go out to clothe more, and the coats that set off are the ones that the letters promised.† When the year's letters go out, none that's gold is for a child with a spare coat in reach, other than one that's waiting.
- A coat that's new to a house is offered before one that has been there.
- A roof has a heart exactly when that tie would clothe somebody.† It has no more than the tie would clothe, and no fewer than it would without reshuffling.
- A followed coat goes to the child whom a plain model picks,† and in small matchings to the one that trying every plan finds. That's with the switch on or off. Its changed letters aren't gold, and choosing again with nothing changed moves no letter.
- The forecast names the child who gets the coat, and a roof has a signpost exactly when a real tie sends it there.† That's tried for every roof, before the letters, while they're out and in winter, and in 10,000 small towns, with the switch off and with it on. The card says that the coat is waiting just when it would go with the switch off, and that it can't wait just when the switch is on and it goes to an old house.
- Skip ahead lands on the very start of the right autumn, with the same town as waiting gives. A town in which no coat is followed has the winters that it always had, and one that's steered with the switch off has the offers and coats that it had before there was a switch.
- The path and the length of a journey,† that its repeated trips lie apart, and that the camera brings it clear of the panels in windows of many sizes.
- "Whole town" brings every house clear of the panels in windows of many sizes, with a card open or without.
- A touch finds the coat that's drawn there,† and Tie and Weave take hold of a house anywhere on its walls or roof.
- Yarn on any part of a heart or a signpost ties its house, and a hoop or a ribbon stands for its coat and that coat's house. That's tried at random places, from the closest zoom to a phone's view of the whole town.
- The scissors cut just the yarn that they touch, moving the camera is never taken for a stroke, and the keyboard does what the pointer does.
- What the GPU is given to draw: all of the yarn, cut or not, and the children, lamps and letters,† and each coat once, with its patches.
- The switch works by pointer, keyboard and touch, and a tie's words suit its season.
- While the letters are out, what's said of a tie or a weave agrees with what then becomes of the followed coat.
- The panels agree with the town. Tests read back the tally's counts, news, chart and its labels, and a coat's card.
- In windows of many sizes, a card scrolls inside its border, and keeps its title, its buttons, its switch, its forecast and where the coat is now in view. The switch stays put as the forecast grows, and the card says "more" while there's more to scroll down to.
- The picture agrees with it too. Tests read pixels for the river, houses, trees, children, coats, patches, letters, yarn, hearts, signposts, the ribbon, blue dots, snow, quilt and a lit journey. They haven't been run on a real GPU.

## Where the brief is silent

- A tie that's drawn in spring or summer is "ready for autumn", and one from the start of autumn until the letters go out is "in time for this autumn's letters". A weave that spans both goes by the latest of those ties.
- A tie that's drawn while the letters are out can still reshuffle them. One that's drawn after the coats have set off, and before spring, never calls a coat back. It clothes the most that it can with those that are left, which may be fewer than if it had been drawn sooner.
- A coat that's sent late in winter hurries, so that it lands before that winter is counted.
- A snip withdraws the offers that needed its tie. Offering those coats to other children isn't a reshuffle, so their new letters aren't gold.
- A coat that's been sent arrives even if its tie is snipped. The cut yarn stays, faded, until its last coat lands, and goes at once if it carries none. Nothing new goes along it, and it can't be snipped again. Tying its houses makes it an ordinary tie.
- The followed coat's letter goes out before the others. If steering leaves a coat spare in a child's reach, a letter that then goes out to that child isn't gold or counted, though it's for the coat that they'd have had anyway. So following a coat before the letters go out can lower the year's count. Gold letters that went out before you steered stay counted.
- A child counts as having a letter from the moment that the offers are made, though it may be three seconds before it's seen to leave.
- Two children of one house may share a name.
- A child who outgrows the largest of the six sizes leaves, and the household has a toddler in their place.

## Limits

- **A reload loses the ties** and forgets the followed coat, and a snip has no undo, for now.
- **Attics have no limit,** so with many ties they get crowded. With eight more ties for each house, one attic had 117 coats after an hour. Past about 140, some show less than a pixel and can't be touched. Idle coats also count toward the supply, so about one year in three had too few coats of some size.
- **The town never starts afresh by itself.** Every coat is kept, so it slows down over hours. In a native build, a tie took 6 ms at first, 7 ms after an hour and 49 ms after eight.
- The chart is left out of a window that's 900 pixels wide or less, or 480 high or less.

## The code

It's all in site/src. rules/ has whole numbers only, and knows nothing of the picture. world.stet takes the town through its calendar, and stage.stet gives each child and coat a trip to where it belongs. outlook.stet looks ahead for the followed coat. draw/ has the shaders, starting from scene.stet, and panels/ has the text. play.stet has the page's state and its gestures, and aim.stet finds what's drawn over the town under the pointer.

The page uses Stet's look, icons, tooltips and extra/gestures. It leaves out extra/zoomable, which scales a finished picture and takes every drag, where this one is redrawn at each zoom and is dragged on to tie yarn. It also leaves out dialog, since a coat's card mustn't block the town, and toasts, since a run of quick ties reads better on one line than as a stack of notices.
