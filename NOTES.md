# Notes

## Open questions about the spec
- **Is "one driver slower" in the logbook ticket's case 2 a slip?** Played as written, Eel Lane's trial of 29:20:49 has two drivers strictly slower than on arrival: Cleo Clegg by 3 seconds, and Edna Finch by 14. The game follows the rule, and shows two. The same total has one driver slower if she cones Drovers Alley first, or picks it up without waiting.
- **Should the game start where it can't save?** The ticket only covers writing that fails later. Here it plays on if the save's folder is missing or read-only, and says so when a save fails. If another game writes the file before this one can, this one never saves over it.

## Rules that must always hold
1. A driver only leaves an open route for one that's strictly quicker, with his own car counted on it. Restarting and going back to a trial turn back the clock, so no driver is choosing then.
2. A road's time comes from the exact number of cars that use it.
3. Nobody is cut off: every driver has an unbroken route from home to work, on open roads.
4. She has six cones, and never more than six roads are closed.
5. In every town the shortcut has made every commute longer, and there's a closure that was tested and helps.
6. The traffic always settles, and the game says that it has exactly when no driver has a quicker route.
7. A count that has no `?` is exact.
8. Only settled traffic earns stars, and they're never taken away.
9. What she's told under the map is true for as long as it's shown.
10. A town's logbook has one trial for each set of roads that has been closed in settled traffic, with the first traffic that gave its lowest total.
11. Going back to a trial gives settled traffic with exactly the closures and total that the logbook shows.
12. Quitting and resuming changes nothing in any town, and a resumed game obeys all these rules.
13. Killing the game at any moment leaves the previous save or the new one, whole.
14. A save that can't be read, is damaged, breaks a rule or is in use by another game is refused, and left untouched.

## Other rules
- Roads run both ways, and cars in either direction count toward one time.
- One cone closes one road. It can't go on a junction, and it doesn't stop her from walking through.
- A cone that would cut someone off is refused. Otherwise its road's drivers are diverted at once, one at a time.
- Time passes only when she steps, stands or waits. Asking, moving a cone and walking into a wall take none, and the moving arrows are only a picture.
- A driver who can gain takes the quickest route when his turn comes. Drivers reconsider in a fixed order, which starts over whenever a cone is moved. Nothing is random.
- From a junction she counts, and can ask on, every road that meets there. A count gets a `?` once any driver in town has changed route.
- A refusal, or "nobody to ask", goes from the screen as soon as time passes.
- She gets a star for each 30% of the tested closures' saving, so the target is 90% of it. Stars go by exact seconds, though the panel's totals are in whole minutes. Tips cost nothing.
- The surveyor says that some cones only help together exactly when one of them, alone in the town as she found it, doesn't lower the total.
- Any town can be visited at any time, and stays as she left it.
- `q` and `r` don't ask first, and keys work even while the window is too small to show the game.
- Opening the logbook ends a wait, as any key does. Its map shows the chosen trial's cones and jams in place of her own, with no counts or tips. The terminal's Ctrl-Z and Ctrl-L still work there.
- After going back, as after restarting, there's no verdict on the traffic until she moves a cone.
- The warning that a save failed stays on every page until one succeeds.
- If the last save fails after Ctrl-C or a signal, the game still ends as it would have, with 130 or by that signal.
- With neither `--save` nor HOME, the game says so and exits with 1.
