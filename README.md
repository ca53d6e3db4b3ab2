# Hand Me Down

A town sewn from cloth, where more than two thousand children keep outgrowing their coats. Each summer the outgrown coats go up to the attics. Each autumn they're offered to other children by letter, and then travel along the red yarn between cousins' roofs. A gold letter is an offer that was reshuffled to clothe one more. In winter the children with no coat shiver, and a house lights up if everyone in it is warm. In spring the coats are patched, and the worn-out ones join the quilt that grows around the town.

The town has enough coats for everyone, but too few ties.

- **Tie** two houses by dragging from one to the other. Hearts show how many children each tie would clothe.
- **Weave** through every house that you sweep past, or **snip** the yarn.
- **Touch any coat,** on a child, in an attic, on the yarn or in the quilt, to light up its whole journey. A button finds the one that has gone farthest.
- Scroll or pinch to zoom, and drag the ground or use the arrow keys to look around. A year takes 44 seconds, and can be paused or hurried.

It's written in Stet, and needs a browser that has WebGPU. Nothing is saved, so each visit opens on the same town, in its 21st year.

    stet run      # serves the page
    stet prove    # proves the claims
    stet test     # runs the tests, which takes a few minutes with a GPU that's drawn in software

## Its rules

These are proved, of any town and any ties, in site/src/rules.

- **Every coat is in exactly one place:** on one child, in one attic, on the way to one child, or in one square of the quilt. No child has two, none is ever lost, and none is cut up before it's worn out (town.stet).
- **Nobody wears or is sent the wrong size,** even if they grow while a coat is on its way (town.stet).
- **A matching clothes as many children as the direct ties allow.** A child can only be sent a coat from their own attic, or from one that's tied directly to their house. No other way of sharing out those attics would clothe more, and nobody has a coat taken from them to do it (swap.stet). It's the search itself that's proved, and not a check of its answer (matching.stet).
- **A tie runs both ways,** and tying or snipping one changes no other (ties.stet).

The proofs are about calls that return. That they do return, without a panic, is only tested. So are these:

- The page runs the matching each autumn with the ties as they stand, and every coat that's sent arrives.
- Offers are only reshuffled when that clothes one more, and a coat that's new to a house is offered before one that has been there.
- Children grow, coats gather patches, and one new coat is sewn for each that goes to the quilt.
- A journey lists everyone who wore the coat, and the hearts never promise too much.
- The picture and the panels agree with the town. Tests read pixels for the river, houses, trees, children, coats, letters, yarn, hearts, snow, quilt and a lit journey. They haven't been run on a real GPU.

## Where the brief is silent

- A tie that's drawn while the letters are out can still reshuffle them. One that's drawn after the coats have set off, and before spring, starts another matching among the children and coats that are left.
- A coat that's already on its way arrives even if its tie is snipped.
- A child who outgrows the largest of the six sizes leaves, and the household has a toddler in their place.

## The code

It's all in site/src. rules/ has whole numbers only, and knows nothing of the picture. world.stet takes the town through its calendar, and stage.stet gives each child and coat a trip to where it belongs. draw/ has the shaders, starting from scene.stet, and panels/ has the text. play.stet has the page's state and its gestures.

The page uses Stet's look, icons, tooltips and extra/gestures. It leaves out extra/zoomable, which scales a finished picture and takes every drag, where this one is redrawn at each zoom and is dragged on to tie yarn. It also leaves out dialog, since a coat's card mustn't block the town, and toasts, since a run of quick ties reads better on one line than as a stack of notices.
