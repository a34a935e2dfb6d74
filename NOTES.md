# Notes

## Open questions
- **Who may connect?** The spec has no sign-in, so anyone who can reach the port can take over the captions. The relay assumes a studio network.
- **What is a writer's "pending text"?** Here it's every cue that the relay has accepted and not yet aired. A cue that's still on the wire when someone takes over is refused whole, and its writer is told.
- **What are cue times measured from?** Here they're milliseconds since the relay started. A broadcast's own timecode would need a way to set that clock.
- **Should captions wait for a missing encoder?** Here they don't, since they would no longer match the picture. Lines that air while no encoder is connected are seen by nobody.

## Rules that must always hold
1. Each line goes on air later than the one before it, even across a handoff.
2. The screen never shows more than two lines at once.
3. No line has more than 32 characters, and no word that fits on a line is dropped, moved or split.
4. No line goes on air before the time that its writer gave it.
5. While the relay runs, every accepted cue airs once, whole and in the order it arrived. So the outgoing writer's text all airs before any of the incoming writer's.
6. Only the writer who took over last can add cues.
7. No mistyped time, and no slow or broken client, can hold up the captions for long.
