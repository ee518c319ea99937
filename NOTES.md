# Notes

## Open questions about the spec
None.

## Rules that must always hold
1. A driver only leaves an open route for one that's strictly quicker, with his own car counted on it. Restarting and going back to a trial turn back the clock, so no driver is choosing then.
2. A road's time comes from the exact number of cars that use it.
3. Nobody is cut off: every driver has an unbroken route from home to work, on open roads.
4. She has six cones, and never more than six roads are closed.
5. In every town the shortcut has made every commute longer, and there's a closure that was tested and helps.
6. The traffic always settles, and the game says that it has exactly when no driver has a quicker route.
7. A count that has no `?` is exact.
8. Only settled traffic earns stars, and they're never taken away.
9. What she's told under the map is true for as long as it's shown.
10. A town's logbook has one trial for each set of roads that has been closed in settled traffic, with the first traffic that gave its lowest total.
11. Going back to a trial gives settled traffic with exactly the closures and total that the logbook shows.
12. Quitting and resuming changes nothing in any town, and a resumed game obeys all these rules.
13. Killing the game at any moment leaves the previous save or the new one, whole.
14. A save that can't be read, is damaged, breaks a rule or is in use by another game is refused, and left untouched.
15. `m` never changes how many cones are out, and never moves any but the latest. That's the one most recently set down or moved, of those still out in this town. After going back, it's the one that was latest when that trial's traffic was entered.
16. No star or trial comes from the moment between lifting a cone with `m` and setting it down.
17. Saves from earlier versions still resume, with nothing lost.
18. If the file can be saved to, ending the game by SIGTERM or SIGHUP loses nothing that she has been shown, whether or not the terminal is taking output.
19. The game never overwrites what someone else has put in its save file, unless that's done in the very instant of a save, and it says so when that stops it from saving.

## Other rules
- Roads run both ways, and cars in either direction count toward one time.
- One cone closes one road. It can't go on a junction, and it doesn't stop her from walking through.
- A cone that would cut someone off is refused. Otherwise its road's drivers are diverted at once, one at a time.
- `m` is refused too if it would cut someone off, even with the cone's old road open again. The cone then stays where it was, and is still the latest.
- Time passes only when she steps, stands or waits. Asking, moving a cone and walking into a wall take none, and the moving arrows are only a picture.
- A driver who can gain takes the quickest route when his turn comes. Drivers reconsider in a fixed order, which starts over whenever a cone is moved. Nothing is random.
- From a junction she counts, and can ask on, every road that meets there. A count gets a `?` once any driver in town has changed route.
- A refusal, or "nobody to ask", goes from the screen as soon as time passes.
- She gets a star for each 30% of the tested closures' saving, so the target is 90% of it. Stars go by exact seconds, though the panel's totals are in whole minutes. Tips cost nothing.
- The surveyor says that some cones only help together exactly when one of them, alone in the town as she found it, doesn't lower the total.
- Any town can be visited at any time, and stays as she left it.
- `q` and `r` don't ask first, and keys work even while the window is too small to show the game.
- Opening the logbook ends a wait, as any key does. Its map shows the chosen trial's cones and jams in place of her own, with no counts or tips. The terminal's Ctrl-Z and Ctrl-L still work there.
- After going back, as after restarting, there's no verdict on the traffic until she moves a cone.
- If the save's folder is missing or read-only, the game plays on, and says so when a save fails.
- One of the game's own saves that failed partway is never taken for a change from outside. A folder or a pipe in the save's place is.
- The warning that a save failed stays on every page until one succeeds.
- If the last save fails after Ctrl-C or a signal, the game still ends as it would have, with 130 or by that signal.
- Keys that are typed once the terminal has frozen may never be acted on.
- With neither `--save` nor HOME, the game says so and exits with 1.
