# Notes

## Open questions about the spec
- **May she cut someone off, and lose?** The spec says that she tries not to. Here the cone is refused, and she's told whose journey it would have cut.
- **What about a driver whose road is coned off?** He may only change to a quicker route, but his own is gone. A closed road counts as taking forever, so he's diverted at once, to the quickest route that's open. The road's drivers go one at a time, and each counts the cars that were diverted before him.
- **Must every town be new?** The spec doesn't say where towns come from. Here there are eight, drawn in advance, and their closures are tested each time one is loaded.
- **Should the surveyor use as few cones as he can?** Here his lists grow from one cone to six, though town 5 can be won with two and town 8 with three. Shorter lists would make those towns' tips easier to follow, but then no town would call for six cones.
- **Should `q` and `r` ask first?** Here one press quits, and loses every star, or clears the town's cones and tips. The alternative is to ask, or to save the stars.
- **Should keys work while the window is too small?** Here they do, though only the advice to enlarge it is shown, so she can move cones unseen. The alternative is to take only `q`.
- **Should the totals show seconds?** Here they're shown in whole minutes, and stars go by the exact seconds. So "Now" could read the same as "Target" and still be short of it, though no settled traffic is known that does.

## Rules that must always hold
1. A driver only leaves an open route for one that's strictly quicker, with his own car counted on it.
2. A road's time comes from the exact number of cars that use it.
3. Nobody is cut off: every driver has an unbroken route from home to work, on open roads.
4. She has six cones, and never more than six roads are closed.
5. In every town the shortcut has made every commute longer, and there's a closure that was tested and helps.
6. The traffic always settles, and the game says that it has exactly when no driver has a quicker route.
7. A count that has no `?` is exact.
8. Only settled traffic earns stars, and they're never taken away.
9. What she's told under the map is true for as long as it's shown.

## Other rules
- Roads run both ways, and cars in either direction count toward one time.
- One cone closes one road. It can't go on a junction, and it doesn't stop her from walking through.
- Time passes only when she steps, stands or waits. Asking, moving a cone and walking into a wall take none, and the moving arrows are only a picture.
- A driver who can gain takes the quickest route when his turn comes. Drivers reconsider in a fixed order, which starts over whenever a cone is moved. Nothing is random.
- From a junction she counts, and can ask on, every road that meets there. A count gets a `?` once any driver in town has changed route.
- A refusal, or "nobody to ask", goes from the screen as soon as time passes.
- She gets a star for each 30% of the tested closures' saving, so the target is 90% of it. Tips cost nothing.
- The surveyor says that some cones only help together exactly when one of them, alone in the town as she found it, doesn't lower the total.
- Any town can be visited at any time, and stays as she left it. Nothing is saved when the program ends.
