# Notes

## Open questions about the spec
- **May she cut someone off, and lose?** The spec says that she tries not to. Here the cone is refused, and she's told whose journey it would have cut.
- **What about a driver whose road is coned off?** He may only change to a quicker route, but his own is gone. A closed road counts as taking forever, so he's diverted at once, to the quickest route that's open.
- **Must every town be new?** The spec doesn't say where towns come from. Here they're drawn in advance, and their closures are tested each time one is loaded.

## Rules that must always hold
1. A driver only leaves an open route for one that's strictly quicker, with his own car counted on it.
2. A road's time comes from the exact number of cars that use it.
3. Nobody is cut off: every driver has an unbroken route from home to work, on open roads.
4. She has six cones, and never more than six roads are closed.
5. In every town the shortcut has made every commute longer, and there's a closure that was tested and helps.
6. The traffic always settles, and when the game says that it has, no driver has a quicker route.
