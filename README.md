# Live caption relay

A TCP server that takes timed captions from stenographers, and passes them to a broadcast encoder. It wraps their text, gathers single words and their punctuation into lines, shifts late cues to valid times, and lets one writer take over from another in mid-program.

    stet build
    tmp/main --listen 127.0.0.1:7000

There's no sign-in, so listen only on a network that you trust. To put a caption on air, run this in bash:

    exec 3<>/dev/tcp/127.0.0.1/7000; echo ENCODER >&3; head -n 1 <&3
    exec 4<>/dev/tcp/127.0.0.1/7000
    printf 'WRITER ann\nTAKEOVER\nCUE 0 Good evening, and welcome to the news at ten.\n' >&4
    head -n 1 <&3

The encoder gets a line such as `CUE 5210 7130 Good evening, and welcome to the`.

## Protocol
Messages are lines of UTF-8, and only a line feed ends one. A carriage return at a line's start or end is ignored, and a tab is a space. Times are milliseconds since the relay started.

A client begins with `WRITER name`, `ENCODER` or `OPERATOR`, and gets `WELCOME time`, which tells it the relay's clock. Then each command gets one reply, which may be `ERROR reason`. Commands from different connections count in the order that the relay reads them. If it's busy or has been paused, that may not be the order in which they were sent.

| Command | From | Reply |
|-|-|-|
| `TAKEOVER` | a writer, including the first | `OK`. It's now this writer's turn, and only her text is accepted |
| `CUE time text` | the writer whose turn it is | `OK`. The text airs at that time, or as soon afterward as it can |
| `WORDS time text` | the same writer | `OK`. Each word is added to her open line, which is opened if need be |
| `UNDO` | the same writer | `OK`. The open line's last word or mark is removed, and never airs. If it was the only one, no line is left open |
| `BREAK` | the same writer | `OK`. The open line closes, if there is one |
| `STATUS` | anyone | `STATUS clock=2350 live=ann turn=bob pending=3 encoders=1`, where `pending` counts lines, including an open one |

The relay also sends these without being asked:

| Notice | To | Meaning |
|-|-|-|
| `CUE start end text` | encoders | Show this line from `start`, which is now, until just before `end` |
| `RELIEVED name` | the outgoing writer | That writer has taken over |
| `LIVE name` | writers and operators, after the welcome and at each change | This writer is on air. `-` means nobody |

After a takeover, the outgoing writer stays live until all her accepted text has aired. The incoming writer can start at once, unless the backlog is full, and her text waits behind it.

| Error | Cause |
|-|-|
| `bad_greeting` | The first line wasn't a greeting, had a blank in its name, or took over 10 seconds. The connection is closed |
| `bad_command`, `bad_time` | The command is unknown or has more after it than it takes, or its time isn't a whole number below 2^53 |
| `bad_text` | The text is missing or all blanks, isn't UTF-8, or has a control character or a direction mark. Or the `CUE` or `WORDS` has a carriage return between its first word and its last |
| `line_too_long` | The line has over 1,024 bytes, counting its ending |
| `not_a_writer`, `not_your_turn` | The client isn't a writer, or it isn't her turn |
| `too_far_ahead` | The time is over 30 seconds from now |
| `backlog_full` | Over 128 lines would be waiting, counting an open one |
| `too_late` | No line is open for `UNDO` to change |

A refused command changes nothing.

### Blanks
A **blank** is a Unicode space, including the no-break ones, or a character that Unicode calls default-ignorable, such as U+200B or U+FEFF. In `CUE` and `WORDS`, a word made only of blanks counts as a space. Blanks within other words stay as they are, and direction marks are refused wherever they are. A name can't have any blank. Nothing else is checked for being visible.

### Long words
In both `CUE` and `WORDS`, a word of over 32 characters is cut, and each piece starts a line. The cut goes at the last place within 32 characters that isn't just before an **accent**, which is any character in Unicode's general category M. If there's no such place, it goes at 32. A character is a code point, so a cut can still fall inside a Thai word or a joined emoji.

### Writing word by word
Each cue gets lines of its own, so send single words by `WORDS`. They're gathered in an open line, which can be corrected, and doesn't air until it closes. That happens at the first of these:
- The next word would take it past 32 characters, or begins with `>>`, which marks a new speaker. That word opens the next line. A mark brings its word along, as described below.
- The line has been open for 3 seconds, and a word comes that isn't a mark. That word opens the next line. Until the line closes, marks and `UNDO` reach it as usual.
- A second has passed since the last accepted `WORDS` or `UNDO`, or 4 seconds since the line was opened. Both waits go by the relay's clock, and a command that arrives just as one ends finds the line closed.
- The writer sends `BREAK`, or a `CUE` that's accepted, whose lines come after it.
- Another writer takes over, or she disconnects.

A closed line airs as a one-line cue would, and its time is the latest that was given for any word still in it. A word of over 32 characters closes the open line and is cut as in a cue. All its pieces close at once, so it can't be taken back.

| At | The writer sends | The open line | The encoder gets |
|-|-|-|-|
| 1000 | `WORDS 0 The cat` | The cat | |
| 1200 | `UNDO` | The | |
| 1400 | `WORDS 0 catalog` | The catalog | |
| 1700 | `WORDS 0 >> Thanks` | >> Thanks | `CUE 1700 2700 The catalog` |
| 2700 | | | `CUE 2700 3700 >> Thanks` |

### Punctuation
A **mark** is a word in `WORDS` that's made only of the characters `.` `,` `?` `!` `:` and `;`, such as `,` or `?!` or `...`. A word with any other character, such as `.5` or `-`, isn't one, and nothing in a `CUE` is.

A mark goes straight after whatever is last in the open line, with no space, so `WORDS 0 Well ... why ? !` airs as `Well... why?!` In other ways it's a word. It has its own time, it restarts the one-second wait, and one `UNDO` takes back just that mark. With no line open, it opens one, and it never changes a line that has closed.

If the open line has no room for a mark, its last word and any marks after that go down to a new line with it, and the rest closes. They stay there even if the mark is taken back. A line never has over 32 characters, so if they wouldn't fit on the new line either, the mark starts it by itself. A mark of over 32 characters is cut like any long word.

| At | The writer sends | The open line | The encoder gets |
|-|-|-|-|
| 1000 | `WORDS 0 And what else can you tell us of` | And what else can you tell us of | |
| 1200 | `WORDS 0 .` | of. | `CUE 1200 2940 And what else can you tell us` |
| 1400 | `UNDO` | of | |
| 1600 | `WORDS 0 ?` | of? | |
| 2600 | | | `CUE 2600 3600 of?` |

## What's proved
**The screen**
- Each line that airs starts later than the one before it, whoever wrote them, and no more than two are ever shown at once.
- A line never airs before its own time, or in the past. Once that time has come and the lines ahead of it have aired, it only waits for room on the screen, or for a millisecond so that no two start together.

**The text**
- A client's message is read as `CUE` or `WORDS` exactly when it's that word, a time and some printable words that aren't all blanks, with no carriage return between any two of those. No text or name that's accepted has a control character or a direction mark.
- A word that's only blanks is left out of the text, and no other word is. Below, such a word doesn't count as one that she sent. No name that's accepted has a blank.
- A cue is accepted exactly when it's its writer's turn, it isn't too far ahead, and it fits in the backlog. Then she gets `OK`, and all the words that she sent are queued in order, after any open line, with her name and her time. Otherwise she gets an error.
- Wrapping gives lines of at most 32 characters. Only a word that's longer than a line is split, and it loses nothing. It's cut where "Long words" says, so a letter is only parted from its accents if they wouldn't fit on one line. Any space ends a word, except a no-break or zero-width one.
- Accepted lines leave the queue only by airing, once each and in order. So at a handoff no cue is cut in two, and the outgoing writer's text comes first.

**Word by word,** where a mark counts as a word
- `WORDS` is accepted exactly when it's its writer's turn, it isn't too far ahead, and the lines that it makes fit in the backlog. Then she gets `OK`, and all her words follow those already accepted, in order. Otherwise she gets an error.
- `UNDO` gets `OK` exactly when it's her turn, a line is open and neither wait has ended. It removes that line's last word and no other. Nothing but `CUE`, `WORDS` and `UNDO` adds or removes a word, and a command that doesn't get `OK` leaves the text, the turn and both waits as they were.
- A gathered line has at most 32 characters. When it closes, it joins the same queue as cues do, and never airs before the time of any word in it. It's only tested that its time isn't later than its words ask for.
- A gathered line's text is exactly its words, with no space before a mark or at the start, and one before every other word.
- A mark that's sent while a line is open stays on the same line as what came before it, unless a word and its marks would be over 32 characters. If the same `WORDS` also has a word of over 32 characters, that's only tested.
- No line stays open past `BREAK`, an accepted cue or the end of its writer's turn. When the relay checks the clock, it closes the line if either wait has ended, and otherwise leaves it open. Adding or removing a word never restarts a line's 3 or 4 seconds.
- A line that has been open for 3 seconds takes nothing but marks. After any other word, the 4-second limit never cuts short the second in which its mark may come.
- At most 128 lines are waiting, counting an open one.

**The clients**
- Each line that airs is sent once, in order, to every encoder that has greeted the relay and hasn't left, and to nobody else.
- Any writer's `TAKEOVER` gives her the turn, and she keeps it until another takes over or she leaves. The writer who had it is sent `RELIEVED`, even if they have the same name. Only a connected writer can have the turn.
- The live writer is the author of the next line to air, or if none is waiting, whoever has the turn. `STATUS` names her, and whose turn it is. For a line gathered from `WORDS`, it's only tested that it carries the right name.
- When the relay checks the clock, it airs the next line if that's due. After that, the last `LIVE` that each writer and operator was sent names the live writer.
- The relay's messages are passed to their clients' connections once each and in order. A connection with no room for one is dropped, so it never skips a message.

No index or sum in the relay's own code can fail, apart from its count of connections.

## What's only tested
The proofs begin at a whole line from a client, and end when a message is passed to `conns`, which writes to the sockets. They take the time as given, and go by Stet's Unicode tables for which characters are accents or default-ignorable. Besides the gaps named above, these are only tested:
- Cutting a connection's bytes into lines, matching them to a client, and noticing that it has left.
- Reading the clock, checking it after each event and whenever a line is due to air or to close, and writing a line at once while many clients keep the relay busy.
- That a writer's or an operator's greeting is accepted, and that `TAKEOVER` and a bad line each get a reply.
- That a client who has greeted the relay stays connected, even after a bad line.
- How messages are spelled, which error a bad line or a refused command gets, the clock and the counts in `STATUS`, and that `LIVE` isn't repeated.
- That a line is filled with as many words as fit, that each piece of a long word starts one, and just how long it stays up.
- That a word only goes down with a mark when the line has no room.
- That `>>` starts a new line, that all the pieces of a long word close at once, and that `WORDS` restarts the one-second wait.
- The timeouts, the limits on connections and names, that neither a client who stops reading nor a full log holds anyone up, and shutdown.

Scripted and generated handoffs run on a simulated network, where the first rule above is checked at every step against what an encoder receives. In some, writers send cues, words and marks and use `UNDO`, clients come and go, and all that each client hears has to match a plain model (src/model.tests) to the millisecond. test/run.stet runs a handoff on the built relay with all its connections in use, and fills its backlog with the longest `WORDS` of words, of marks and of accents. It also sends it SIGHUP, with and without `nohup`.

## What's checked at run time
The server panics if its clock is out of range, if a connection that it has accepted doesn't fit, or if data comes from one that it doesn't know. It also checks that a gathered line has a word, though that's proved.
