# Notes

## Rules that must always hold
1. Each line goes on air later than the one before it, even across a handoff.
2. The screen never shows more than two lines at once.
3. No line has more than 32 characters, and the relay never drops, reorders or splits a word that fits on a line.
4. No line or word goes on air before the time that its writer gave it.
5. While the relay runs, every accepted cue and word airs once, whole and in the order that the relay read it. The one exception is a word for which its own writer's `UNDO` got `OK`, which never airs. So the outgoing writer's text all airs before any of the incoming writer's.
6. Only the writer who took over last can add cues or words, take a word back or close a line.
7. A mistyped time can't hold up the captions for over 30 seconds, and a client that stops reading can't hold them up at all.
8. No line stays open for over 4 seconds, or takes a word other than a mark after 3. None stays open past the end of its writer's turn. An open line never airs, and holds up nothing that was queued before it.
9. A refused command changes nothing. It closes no line, and restarts no wait.
10. A mark that's sent while a line is open airs straight after what came before it, with no space between them. The one exception is where a word and its marks would come to over 32 characters, which rule 3 forbids.
11. One `UNDO` takes back exactly one word or one mark.
12. A cut loses nothing, and never parts a letter from its accents if they'd fit on one line.

## Other rules
- A line stays up for 60 ms for each character and at least a second, and never leaves before the line above it. A third line waits for room. So at most two lines air each second, and single words should be sent by `WORDS` and not as cues.
- Cues are never sorted by time, or joined to each other or to other words. One that's out of order airs after those that arrived before it. `>>` doesn't start a new line in a cue.
- `WORDS` gathers words in an open line. It closes when the next word wouldn't fit, begins with `>>`, or isn't a mark and comes 3 seconds or more after the line was opened. It also closes a second after the last accepted `WORDS` or `UNDO`, 4 seconds after it was opened, at `BREAK` or an accepted `CUE`, or when its writer's turn ends. Its time is the latest of the words still in it.
- A mark is a word in `WORDS` that's made only of `.` `,` `?` `!` `:` and `;`. It has no space before it, and that space counts toward neither the line's 32 characters nor how long it stays up. Otherwise it's a word like any other: it has its own time, opens a line if none is open, and never changes one that has closed. A cue has no marks.
- A word that goes down to a new line with its marks takes its time along, and that line's 3 and 4 seconds start then, however old the full one was. The new line needs room in the backlog, and the word stays on it even if the mark is taken back.
- The pieces of a word or a mark of over 32 characters close at once, so a word or a mark that follows it in `WORDS` starts a new line. In a cue, it can join the last piece.
- An open line counts as one of the 128 waiting lines, so closing it never fails.
- A character is a Unicode code point. Runs of ASCII white space, and of other spaces such as em and ideographic ones, become one plain space. A no-break space is part of its word, unless that has nothing but blanks. A cut adds no hyphen.
- Text without ordinary spaces is cut as one long word. So in Japanese, or between no-break or zero-width spaces, a cut can fall inside a word.
- Blanks only count as a space in the text, and not around a command's name or time. Words are checked before they're cut, so a piece of a long word can be all blanks.
- A command's name and time count as its words, so a carriage return just before the text of a `CUE` or `WORDS` gets `bad_text`, even if the time is bad too. One that only blanks follow is at the end, and is ignored.
- Text is also unprintable if it has a line or paragraph separator, or a private-use character from U+10FE80 to U+10FEFF. Joiners and no-break spaces are allowed in text. A control character or a direction mark is refused even as a word by itself, though it may also be a blank.
- A takeover needs nobody's consent and is never refused, so any connected writer can replace one whose connection has hung.
- A writer's pending text is all that the relay has accepted and not yet aired, including her open line. A cue or words that are still on the wire when someone takes over are refused whole, and she's told.
- A handoff never cuts the backlog short. If the outgoing writer has filled it, the incoming writer gets `backlog_full` until there's room, and her text then waits for up to about two and a half minutes.
- A name is one printable word of up to 32 characters, other than `-`. Joiners and variation selectors are blanks, so a name can't have them. Two connections may use the same one, and are still different writers. A handoff between them sends `RELIEVED`, but no `LIVE`, since the name hasn't changed.
- When a writer disconnects, her turn ends and her accepted cues and words still air. A line without its ending is dropped.
- There can be several encoders. Each gets the lines that air after its greeting, and nothing is replayed. Captions don't wait for one, so lines that air while none is connected are seen by nobody.
- An encoder needn't show that it's alive. If it hangs, `STATUS` counts it for as long as its socket takes captions, and if it wakes, it gets all the old lines at once.
- The network is a trusted studio's. There's no sign-in, so anyone who can reach the port can take over. Nor is there a limit on a client's pace, so a flood can make a new command wait for seconds to be read, though queued lines still go out on time.
- A first line that's too long gets `line_too_long`, and its connection is closed.
- After the greeting, blank lines are ignored, a bad line doesn't end the connection, and a client may stay silent for any time. Closing its sending side counts as leaving.
- There can be 256 connections, and further clients wait. None is kept free, even for a relief writer. A client is dropped if 1 MiB is waiting for it, or it accepts none of what's waiting for 30 seconds.
- Log lines are dropped if nobody reads them. A paused terminal delays the captions once, for up to about half a second, and a full pipe only delays the exit, by 5 seconds.
- Nothing is saved. SIGTERM, SIGHUP or Ctrl-C closes the connections without airing what's pending, logs how many lines that was, counting an open one, and exits with code 0. Under `nohup`, SIGHUP is ignored. Other signals that end a process, such as SIGQUIT, do so at once and log nothing.
- Times count from the relay's start, and the clock can't be set. After a restart, it begins again at 0.
