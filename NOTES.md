# Notes

## Open questions
- **The spec names no controller.** So README.md defines the datagrams, and the rule by which a controller turns pressure into commands. A real device needs firmware or a bridge that follows both. The controller also reports the commands that it fired, so one that follows another rule is noticed, and gets no suggestions.
- **What if no settings are both within his limit and as accurate as his current ones?** That can happen when his current settings are over the limit. Neither promise gives way: he's told that nothing was found.
- **Which labeled breaths does the promise of accuracy cover?** Those of the sessions that the suggestion names, taken together. A suggestion may misread a breath that his current settings get right, if it fixes at least as many.
- **Is there one player?** It's assumed so, with one controller, on a network that he trusts. There's no sign-in.

## Rules that must always hold
1. A suggestion never asks for more pressure than the limit that I stated. Until I state one, nothing is suggested.
2. A suggestion never misreads more of my labeled breaths than my current settings do.
3. A suggestion takes less effort than my current settings.
4. Replaying a complete recording, under the settings that I played it with, gives exactly the commands that my controller gave. If it doesn't, I'm told, and that session isn't used for advice.
5. A lost, late or repeated datagram never makes up a breath or a mistake.
6. What the server has acknowledged is kept, unchanged, until I tell it to forget it.

## Other rules
- His current settings are those of the session with the highest number, even if it has no samples yet. Forgetting that session makes the one before it count.
- Effort is the threshold of each command that he meant, averaged over his breaths. Hold times don't count toward it, and their cost is shown as added delay. One threshold may rise if the average falls. The page rounds it to whole pascals, so a very small gain can look like none.
- The recent sessions are the latest ten that have samples, or as many of those as fit in 5,000,000 samples. Sessions that he names have to fit in that too.
- The search tries thresholds from 50% to 120% of the current one, or of the limit if that's lower, kept between 50 Pa and the limit, and hold times two steps either way. A step is a quarter of the hold time, rounded up to 10 ms. So "nothing was found" doesn't mean that nothing exists.
- A command with fewer than ten examples keeps its threshold and hold time, unless the threshold is over the limit. A soft one that's at the limit counts as over it, since the hard one has to be higher.
- If his limit or his current settings change while a suggestion is being worked out, he's told to ask again.
- An incomplete session is used, apart from the breaths within 3 s after a gap or 4 s before one, and those that take their meaning from them. A breath that's under way when a gap ends counts as part of the gap. The end of a session that's still going counts as a gap.
- "Late in a session" is its last third, measured from the first command that he meant to the last. A change in strength needs three breaths in both the first third and the last.
- A `forget` that's interrupted leaves the start of the session, and can be repeated. Forgotten samples can stay in the store's files until those are merged.
- A forgotten session's number can be used again, so a `start` that's repeated after the `forget` begins that session anew.
- A datagram that's too long, or doesn't begin with `start`, `data` or `end` and its numbers, gets no reply.
- A line of more than 262,144 bytes isn't a command.
