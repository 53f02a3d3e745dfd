# Notes

## Rules that must always hold
1. A suggestion never asks for more pressure than the limit that I stated. Until I state one, nothing is suggested.
2. A suggestion never misreads more of my labeled breaths than my current settings do, over the sessions that it names taken together.
3. A suggestion takes less effort than my current settings. If no settings keep these three promises, nothing is suggested.
4. Replaying a complete recording, under the settings that I played it with, gives exactly the commands that my controller gave. If it doesn't, I'm told, and that session isn't used for advice.
5. A lost, late or repeated datagram never makes up a breath or a mistake.
6. What the server has acknowledged is kept, unchanged, until I tell it to forget it.
7. A command that I undid never counts as fixed by firing something else, unless a prompt or my next try shows that I meant that one.
8. Advice is measured against the settings that my controller last started a session with, unless I've had that session forgotten.
9. A suggestion changes a command that I've seldom used no more than my limit requires, and leaves a seldom-used soft one its room, as far as the floor of 50 Pa allows.
10. Settings that I applied never outlast their trial unless I keep them: my controller is then offered exactly my old ones, whatever datagrams come late or twice. However many sessions are saved, a controller that follows README.md gets my old settings back after such a trial, or after a `revert`, so long as the server can save and the link works. The one exception is a `revert` after a late copy of a forgotten `start`, which README.md lists under "Limits".
11. My controller is only ever offered my old settings, or exactly those that I applied while they're within my limit.
12. A suggestion never changes a command that I've pinned.
13. I can always either record a new session or forget one.
14. The rows of `strength` add up to the misreads and the counted breaths behind that session's `report`.

## Other rules
- The latest session's settings are his current ones even if it has no samples yet.
- Effort is the threshold of each command that he meant, averaged over his breaths. Hold times don't count toward it, and their cost is shown as added delay. One threshold may rise if the average falls. The page rounds it to whole pascals, so a very small gain can look like none.
- For a command that isn't pinned and has ten examples or more, the search tries thresholds from 50% to 120% of the current one, or of the limit if that's lower, kept between 50 Pa and the limit, and hold times two steps either way. A step is a quarter of the hold time, rounded up to 10 ms. So "nothing was found" doesn't mean that nothing exists.
- The rules for a seldom-used command never give way to find a suggestion. If the threshold that the limit forces on one would cost accuracy that nothing else makes up, nothing is suggested.
- If his limit, his pins or his current settings change while a suggestion is being worked out, he's told to ask again.
- An incomplete session is used, apart from the breaths within 3 s after a gap or 4 s before one, and those that take their meaning from them. A breath that's under way when a gap ends counts as part of the gap. The end of a session that's still going counts as a gap.
- A stray breath in the last third of the play is "late in a session" if other settings would fire it. A change in strength needs three breaths in both the first third and the last.
- A `suggest` that's refused, or finds nothing, leaves that connection no column to apply.
- A trial's sessions are those that start with the new settings after the `apply`. An `end` adds no time to it. The time left is shown rounded up to a second.
- `keep` followed by other words is refused, since "keep old" would do the opposite of what it says. Words after `revert` or `status` are ignored.
- Before and After divide the same recent sessions that `suggest` uses, whether they came before the `apply` or after it.
- Once he forgets the session that the controller is in, `revert` goes by the session before it until the controller has started another, so it may be refused for a moment.
- A `forget` that stops partway leaves the start of the session, and can be repeated. Forgotten samples can stay in the store's files until those are merged.
- A datagram that's too long, or doesn't begin with `start`, `data`, `end` or `ask` and its numbers, gets no reply.
- A line of more than 262,144 bytes isn't a command. That's enough to name any 10,000 sessions.
