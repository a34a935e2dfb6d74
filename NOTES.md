# Notes

## Open questions
- **Who may connect?** The spec has no sign-in, so anyone who can reach the port can take over the captions. The relay assumes a studio network. Nor is there a limit on a client's pace, so many that flood the relay can make a new cue wait for seconds to be read. Lines that are already queued still go out on time.
- **Should a connection be kept free for a relief writer?** Here none is. While 256 clients of any kind are connected, she gets no answer, so she can't replace a writer who has hung.
- **What is a writer's "pending text"?** Here it's every cue that the relay has accepted and not yet aired. A cue that's still on the wire when someone takes over is refused whole, and its writer is told.
- **Should a long backlog be cut short at a handoff?** Here it never is. If the outgoing writer has filled the queue, the incoming writer's cues get `backlog_full` until there's room, and then wait for up to about two and a half minutes.
- **Should short cues be joined into one line?** Here they aren't. A writer who sends each word as its own cue, at 180 words a minute, falls half a minute further behind every minute, until her cues are refused.
- **Where should text without ordinary spaces be cut?** Here it's after 32 code points. So in Thai or Japanese, or between no-break or zero-width spaces, a cut can fall inside a word, or between a letter and its accent.
- **What are cue times measured from?** Here they're milliseconds since the relay started. A broadcast's own timecode would need a way to set that clock.
- **Should captions wait for a missing encoder?** Here they don't, since they would no longer match the picture. Lines that air while no encoder is connected are seen by nobody.
- **Should an encoder have to show that it's alive?** Here it needn't. Captions are so small that its socket goes on taking them long after it has hung. Meanwhile `STATUS` still counts it, and if it wakes, it gets all the old lines at once.

## Rules that must always hold
1. Each line goes on air later than the one before it, even across a handoff.
2. The screen never shows more than two lines at once.
3. No line has more than 32 characters, and no word that fits on a line is dropped, moved or split.
4. No line goes on air before the time that its writer gave it.
5. While the relay runs, every accepted cue airs once, whole and in the order it arrived. So the outgoing writer's text all airs before any of the incoming writer's.
6. Only the writer who took over last can add cues.
7. A mistyped time can't hold up the captions for over 30 seconds, and a client that stops reading can't hold them up at all.

## Other rules
- A line stays up for 60 ms for each character and at least a second, and never leaves before the line above it. A third line waits for room. So at most two lines air each second, and writers should send phrases and not single words.
- Cues are never sorted by time or joined together. One that's out of order airs after those that arrived before it.
- A character is a Unicode code point. Runs of ASCII white space, and of other spaces such as em and ideographic ones, become one plain space. A no-break space is part of its word. A word of over 32 characters starts a new line, and is cut every 32 with no hyphen.
- Text is also unprintable if it has a line or paragraph separator, or a private-use character from U+10FE80 to U+10FEFF. Joiners and no-break spaces are allowed.
- A takeover needs nobody's consent and is never refused, so any connected writer can replace one whose connection has hung.
- A name is one printable word of up to 32 characters, other than `-`. Two connections may use the same one, and are still different writers. A handoff between them sends `RELIEVED`, but no `LIVE`, since the name hasn't changed.
- When a writer disconnects, her turn ends and her accepted cues still air. A line without its ending is dropped.
- There can be several encoders. Each gets the lines that air after its greeting, and nothing is replayed.
- A first line that's too long gets `line_too_long`, and its connection is closed.
- After the greeting, blank lines are ignored, a bad line doesn't end the connection, and a client may stay silent for any time. Closing its sending side counts as leaving.
- There can be 256 connections, and further clients wait. A client is dropped if 1 MiB is waiting for it, or it accepts none of what's waiting for 30 seconds.
- Log lines are dropped if nobody reads them. A paused terminal delays the captions once, for up to about half a second, and a full pipe only delays the exit, by 5 seconds.
- Nothing is saved. SIGTERM or Ctrl-C closes the connections without airing what's pending, and logs how many lines that was. After a restart, the clock begins again at 0.
