# Notes

## Rules that must always hold
1. Each line goes on air later than the one before it, even across a handoff.
2. The screen never shows more than two lines at once.
3. No line has more than 32 characters, and only a word that's longer than that is cut. A cut loses nothing, and never parts a letter from its accents if they'd fit on one line.
4. No line or word goes on air before the time that its writer gave it.
5. While the relay runs, every accepted cue and word airs once, whole and in the order that the relay read it. So the outgoing writer's text all airs before any of the incoming writer's. The one exception is that each `UNDO` that gets `OK` takes back exactly one of its writer's own words or marks, which never airs.
6. Only the writer who took over last can add cues or words, take a word back or close a line.
7. A mistyped time can't hold up the captions for over 30 seconds, and a client that stops reading can't hold them up at all.
8. No line stays open for over 4 seconds, or takes a word other than a mark after 3. None stays open past the end of its writer's turn. An open line never airs, and holds up nothing that was queued before it.
9. A refused command changes nothing. It closes no line, and restarts no wait.
10. A mark that's sent while a line is open airs straight after what came before it, with no space between them. The one exception is where a word and its marks would come to over 32 characters, which rule 3 forbids.

## Other rules
**Text**
- Runs of ASCII white space, and of other spaces such as em and ideographic ones, become one plain space. Around a command's name and time, only ASCII white space counts as a space.
- A no-break or zero-width space doesn't end a word. Text without ordinary spaces, such as Japanese, is cut as one long word.
- A cut adds no hyphen, and a piece can be all blanks. In a cue, the next word can join the last piece. In `WORDS`, the next word or mark starts a new line.
- `>>` only starts a new line in `WORDS`.
- A word that goes down to a new line with its marks takes its time along, and that line's 3 and 4 seconds start then. The new line needs room in the backlog.
- A command's name and time count as its words, so a carriage return just before the text of a `CUE` or `WORDS` gets `bad_text`, even if the time is bad too. One that only blanks follow is at the end, and is ignored.
- Text also gets `bad_text` if it has a line or paragraph separator, or a private-use character from U+10FE80 to U+10FEFF. A control character is refused even as a word by itself, though it may also be a blank.

**Writers**
- A name is one printable word of up to 32 characters, other than `-`. Two connections may use the same one, and are still different writers. A handoff between them sends `RELIEVED`, but no `LIVE`.
- A takeover needs nobody's consent and is never refused, so any connected writer can replace one whose connection has hung. Text that's still on the wire at a takeover is refused whole.
- If the outgoing writer has filled the backlog, the incoming writer gets `backlog_full` until there's room, and her text then waits for up to about two and a half minutes.
- When a writer disconnects, her turn ends and her accepted text still airs. A line without its ending is dropped.
- A command is checked for how it's written, then for whether a writer sent it, then for her turn, its time and the backlog. It gets the first error that applies.

**Connections**
- There can be several encoders. Each gets the lines that air after its greeting, and nothing is replayed. Lines that air while none is connected are seen by nobody.
- If an encoder hangs, `STATUS` counts it for as long as its socket takes captions. If it wakes, it gets all the old lines at once.
- A first line that's too long gets `line_too_long`, and its connection is closed.
- After the greeting, a line of just ASCII white space gets no reply, and a client may stay silent for any time. Closing its sending side counts as leaving.
- There can be 256 connections, and further clients wait, even a relief writer. A client is dropped if 1 MiB is waiting for it, or it accepts none of what's waiting for 30 seconds.
- A client may send at any pace. A flood can make a new command wait for seconds to be read, though queued lines still go out on time.

**The process**
- Log lines are dropped if nobody reads them. A paused terminal delays the captions once, for up to about half a second, and a full pipe only delays the exit, by 5 seconds.
- SIGTERM, SIGHUP or Ctrl-C closes the connections without airing what's pending, logs how many lines that was, counting an open one, and exits with code 0. Under `nohup`, SIGHUP is ignored. Other signals that end a process do so at once, and log nothing.
- Nothing is saved, and after a restart the clock begins again at 0.
