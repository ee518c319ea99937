# Notes

## Open questions about the spec
None.

## Rules that must always hold
1. A driver only leaves an open route for one that's strictly quicker, with his own car counted on it. Restarting and going back to a trial turn back the clock, so no driver is choosing then.
2. A road's time comes from the exact number of cars that use it.
3. Nobody is cut off: every driver has an unbroken route from home to work, on open roads. So Space or `m` is refused, and changes nothing, if the cones as they would then stand would leave someone with no route.
4. She has six cones, and never more than six roads are closed.
5. In every town the shortcut has made every commute longer, and there's a closure that was tested and helps.
6. The traffic always settles, and the game says that it has exactly when no driver has a quicker route.
7. A count that has no `?` is exact.
8. Only settled traffic earns stars, and they're never taken away.
9. What she's told under the map is true for as long as it's shown. So a refusal, or "nobody to ask", goes as soon as time passes.
10. A town's logbook has one trial for each set of roads that has been closed in settled traffic, with the first traffic that gave its lowest total. Going back to it gives just that traffic, with the closures and the total that the logbook shows.
11. `m` is one change, which moves her latest cone and no other. It leaves as many cones out as before, and no star or trial comes from the moment when the cone is in her hand.
12. Quitting and resuming changes nothing in any town, even with a save from an earlier version, and a resumed game obeys all these rules.
13. Killing the game at any moment leaves the previous save or the new one, whole.
14. If the file can be saved to, ending the game by SIGTERM or SIGHUP loses nothing that she has been shown, whether or not the terminal is taking output. The exception is a terminal that freezes just as the game is suspended or brought back, when Ctrl-Z's save is the last try, even if it failed.
15. The game leaves alone a file that isn't its own to save over, and says so. At the start, that's one that can't be read, is damaged, breaks a rule or is in use by another game. During play, it's whatever someone else has put in the save's place, even a folder or a pipe, unless that's done in the very instant of a save. One of the game's own saves that failed partway never counts as someone else's.

## Other rules
- Roads run both ways, and cars in either direction count toward one time.
- One cone closes one road, whose drivers are diverted at once. It can't go on a junction, and it doesn't stop her from walking through.
- Time passes only when she steps, stands or waits, and the moving arrows are only a picture. Any key ends a wait.
- Drivers reconsider in a fixed order, which starts over whenever a cone is set down, picked up or moved. Nothing is random.
- From a junction she counts, and can ask on, every road that meets there. A count gets a `?` once any driver in town has changed route.
- Stars go by exact seconds, though the panel's totals are in whole minutes. Tips cost nothing.
- The surveyor says that some cones only help together exactly when one of them, alone in the town as she found it, doesn't lower the total.
- `q` and `r` don't ask first, and keys work even while the window is too small to show the game.
- Trials with equal totals are listed by fewest cones, and then by which was entered first.
- The logbook's map shows the chosen trial's cones and jams in place of her own, with no counts or tips.
- After going back, as after restarting, there's no verdict on the traffic until she changes her cones.
- If the save's folder is missing or read-only, the game plays on, and says so when a save fails.
- The warning that a save failed stays on every page until one succeeds.
- If the last save fails after Ctrl-C or a signal, the game ends with 130 or by that signal.
- Keys that are typed once the terminal has frozen may never be acted on.
- With neither `--save` nor HOME, the game says so and exits with 1.
