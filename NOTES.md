# Notes

## Open questions
- **The spec names no controller.** So README.md defines the datagrams, and the rule by which a controller turns pressure into commands. A real device needs firmware or a bridge that follows both. The controller also reports the commands that it fired, so one that follows another rule is noticed, and gets no suggestions.
- **What if no settings are both within his limit and as accurate as his current ones?** That can happen when his current settings are over the limit. Neither promise gives way: he's told that nothing was found.
- **Which labeled breaths does the promise of accuracy cover?** Those of the sessions that the suggestion names, taken together. A suggestion may misread a breath that his current settings get right, if it fixes at least as many.
- **Is there one player?** It's assumed so, with one controller, on a network that he trusts. There's no sign-in.

## Rules that must always hold
1. A suggestion never asks for more pressure than the limit that I stated. Until I state one, nothing is suggested.
2. A suggestion never misreads more of my labeled breaths than my current settings do.
3. A suggestion takes less effort than my current settings.
4. Replaying a complete recording, under the settings that I played it with, gives exactly the commands that my controller gave. If it doesn't, I'm told, and that session isn't used for advice.
5. A lost, late or repeated datagram never makes up a breath or a mistake.
6. What the server has acknowledged is kept, unchanged, until I tell it to forget it.
