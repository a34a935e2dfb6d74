# Live caption relay

Stenographers caption a live broadcast in shifts, so one often has to hand over to the next in the middle of a program. This relay is the TCP server that stands between them and the broadcast encoder. It takes text from one writer at a time, breaks it into lines, and tells the encoder when to show each one. An operator can connect to see who is live.

The relay makes these promises about the screen, even during a handoff:
- The screen never shows more than two lines, and no line has more than 32 characters.
- Lines air in the order that they were accepted, and each starts later than the one before it. So all of the outgoing writer's text airs before any of the incoming writer's.
- No line airs before the time that its writer gave it. If it's late, or the screen is full, it airs as soon as it can.
- A line stays up for 60 ms for each character, and for at least a second. It never leaves before the line above it.

## Running a handoff
Build the relay with `stet build`. Then paste all of this into bash at once. It needs just one terminal, since it starts the relay in the background, and it takes about ten seconds.

    tmp/main --listen 127.0.0.1:7000 &
    relay=$!
    sleep 1

    # Connect an encoder, and the writers ann and bob.
    exec 3<>/dev/tcp/127.0.0.1/7000 4<>/dev/tcp/127.0.0.1/7000 5<>/dev/tcp/127.0.0.1/7000
    echo 'ENCODER' >&3
    echo 'WRITER ann' >&4
    echo 'WRITER bob' >&5

    # Ann takes the first turn, and sends a cue for 4 seconds after the relay's start.
    echo 'TAKEOVER' >&4
    echo 'CUE 4000 Good evening, and welcome to the news at ten.' >&4
    sleep 1

    # Bob takes over before it has aired, and sends a cue to air as soon as it can.
    echo 'TAKEOVER' >&5
    echo 'CUE 0 Our top story tonight.' >&5
    sleep 6

    # Stop the relay, and print the cues that the encoder got.
    kill $relay
    grep CUE <&3
    exec 3>&- 4>&- 5>&-

Besides the relay's own two messages, that prints the lines below, though the times may be a few milliseconds later. Each gives when a line appears and when it leaves. Ann's cue is wrapped onto two lines, and Bob's waits until they've left.

    CUE 4000 5920 Good evening, and welcome to the
    CUE 4001 5920 news at ten.
    CUE 5920 7240 Our top story tonight.

There's no sign-in, and anyone who can reach the port can take over. So listen only on a network that you trust.

## Protocol
Messages are lines of UTF-8, and only a line feed ends one. A carriage return at a line's start or end is ignored, and a tab is a space. Times are milliseconds since the relay started.

A client begins with `WRITER name`, `ENCODER` or `OPERATOR`, and gets `WELCOME time`, which tells it the relay's clock. Then each command gets one reply, which may be `ERROR reason`. Commands from different connections count in the order that the relay reads them. If it's busy or has been paused, that may not be the order in which they were sent.

| Command | From | Reply |
|-|-|-|
| `TAKEOVER` | a writer, including the first | `OK`. It's now this writer's turn, and only her text is accepted |
| `CUE time text` | the writer whose turn it is | `OK`. The text airs at that time, or as soon afterward as it can |
| `WORDS time text` | the same writer | `OK`. Each word is added to her open line, which is opened if need be |
| `UNDO` | the same writer | `OK`. The open line's last word or mark is removed, and never airs. If it was the only one, no line is left open |
| `BREAK` | the same writer | `OK`. The open line closes, if there is one |
| `STATUS` | anyone | `STATUS clock=2350 live=ann turn=bob pending=3 encoders=1`, where `pending` counts lines, including an open one |

The relay also sends these without being asked:

| Notice | To | Meaning |
|-|-|-|
| `CUE start end text` | encoders | Show this line from `start`, which is now, until just before `end` |
| `RELIEVED name` | the outgoing writer | That writer has taken over |
| `LIVE name` | writers and operators, after the welcome and at each change | This writer is on air. `-` means nobody |

After a takeover, the outgoing writer stays live until all her accepted text has aired. The incoming writer can start at once, unless the backlog is full, and her text waits behind it.

| Error | Cause |
|-|-|
| `bad_greeting` | The first line wasn't a greeting, had a blank in its name, or took over 10 seconds. The connection is closed |
| `bad_command`, `bad_time` | The command is unknown or has more after it than it takes, or its time isn't a whole number below 2^53 |
| `bad_text` | The text is missing or all blanks, isn't UTF-8, or has a control character or a direction mark. Or the `CUE` or `WORDS` has a carriage return between its first word and its last |
| `line_too_long` | The line has over 1,024 bytes, counting its ending |
| `not_a_writer`, `not_your_turn` | The client isn't a writer, or it isn't her turn |
| `too_far_ahead` | The time is over 30 seconds from now |
| `backlog_full` | Over 128 lines would be waiting, counting an open one |
| `too_late` | No line is open for `UNDO` to change |

A refused command changes nothing.

### Blanks
A **blank** is a Unicode space, including the no-break ones, or a character that Unicode calls default-ignorable, such as U+200B or U+FEFF. In `CUE` and `WORDS`, a word made only of blanks counts as a space. Blanks within other words stay as they are, and direction marks are refused wherever they are. A name can't have any blank. Nothing else is checked for being visible.

### Long words
In both `CUE` and `WORDS`, a word of over 32 characters is cut, and each piece starts a line. The cut goes at the last place within 32 characters that isn't just before an **accent**, which is any character in Unicode's general category M. If there's no such place, it goes at 32. A character is a code point, so a cut can still fall inside a Thai word or a joined emoji.

### Writing word by word
Each cue gets lines of its own, and at most two lines can air each second, so send single words by `WORDS`. They're gathered in an open line, which can be corrected, and doesn't air until it closes. That happens at the first of these:
- The next word would take it past 32 characters, or begins with `>>`, which marks a new speaker. That word opens the next line. A mark brings its word along, as described below.
- The line has been open for 3 seconds, and a word comes that isn't a mark. That word opens the next line. Until the line closes, marks and `UNDO` reach it as usual.
- A second has passed since the last accepted `WORDS` or `UNDO`, or 4 seconds since the line was opened. Both waits go by the relay's clock, and a command that arrives just as one ends finds the line closed.
- The writer sends `BREAK`, or a `CUE` that's accepted, whose lines come after it.
- Another writer takes over, or she disconnects.

A closed line airs as a one-line cue would, and its time is the latest that was given for any word still in it. A word of over 32 characters closes the open line and is cut as in a cue. All its pieces close at once, so it can't be taken back.

| At | The writer sends | The open line | The encoder gets |
|-|-|-|-|
| 1000 | `WORDS 0 The cat` | The cat | |
| 1200 | `UNDO` | The | |
| 1400 | `WORDS 0 catalog` | The catalog | |
| 1700 | `WORDS 0 >> Thanks` | >> Thanks | `CUE 1700 2700 The catalog` |
| 2700 | | | `CUE 2700 3700 >> Thanks` |

### Punctuation
A **mark** is a word in `WORDS` that's made only of the characters `.` `,` `?` `!` `:` and `;`, such as `,` or `?!` or `...`. A word with any other character, such as `.5` or `-`, isn't one, and nothing in a `CUE` is.

A mark goes straight after whatever is last in the open line, with no space, so `WORDS 0 Well ... why ? !` airs as `Well... why?!` In other ways it's a word. It has its own time, it restarts the one-second wait, and one `UNDO` takes back just that mark. With no line open, it opens one, and it never changes a line that has closed.

If the open line has no room for a mark, its last word and any marks after that go down to a new line with it, and the rest closes. They stay there even if the mark is taken back. A line never has over 32 characters, so if they wouldn't fit on the new line either, the mark starts it by itself. A mark of over 32 characters is cut like any long word.

| At | The writer sends | The open line | The encoder gets |
|-|-|-|-|
| 1000 | `WORDS 0 And what else can you tell us of` | And what else can you tell us of | |
| 1200 | `WORDS 0 .` | of. | `CUE 1200 2940 And what else can you tell us` |
| 1400 | `UNDO` | of | |
| 1600 | `WORDS 0 ?` | of? | |
| 2600 | | | `CUE 2600 3600 of?` |

## What's proved
`stet prove` shows that these hold for every input, from a client's whole line to the message that's handed to a connection.

**The screen**
- Each line starts later than the one before it, has at most 32 characters, and stays up for one to two seconds. No more than two are shown at once.
- No line airs before its cue's time, or that of any word in it. Once it's due and is next, it only waits for room, or for a millisecond so that no two start together.

**The text**
- `CUE` and `WORDS` are accepted exactly when they're well formed, in turn, not too far ahead and within the backlog's 128 lines. A refused command leaves the text, the turn and both waits as they were.
- Accepted words are queued in order, and lines leave the queue only by airing, once each and in order. So the outgoing writer's text comes first.
- Only a word of blanks is left out, and only a word of over 32 characters is cut, where "Long words" says. No text or name has a control character or a direction mark, and no name has a blank.

**The open line**
- `UNDO` is accepted exactly when it's in turn, a line is open and neither wait has ended. It removes just the last word or mark.
- A mark has no space before it. In a `WORDS` whose words each fit on a line, it stays with what came before it in the open line, unless no line could hold them both.
- After 3 seconds a line takes only marks, and any other word leaves a full second for its mark.
- A line closes at `BREAK`, at an accepted cue, when its writer's turn ends, and when the relay checks the clock after either wait has ended.

**The clients**
- Each line that airs is sent once, in order, to every encoder that has greeted the relay and hasn't left, and to nobody else. A connection with no room for a message is dropped, so it never skips one.
- Any writer's `TAKEOVER` gives her the turn, until another takes over or she leaves. The writer who had it is sent `RELIEVED`.
- `STATUS` and `LIVE` give the name on the first queued line, or else that of whoever has the turn. A cue's lines have their writer's name.

No index or sum in the relay's own code can fail, apart from its count of connections.

## What's only tested
The proofs take the time as given, and rely on Stet's Unicode tables. These are only tested:
- The server splits each connection's bytes into lines, notices who has left, and checks the clock on time even when it's busy.
- Writers and operators are welcomed, `TAKEOVER` and bad lines get replies, and a bad line doesn't end a greeted connection.
- Messages are spelled as shown, with the right errors, clock and counts, and `LIVE` isn't repeated.
- A line has as many words as fit, and stays up for exactly as long as promised. Each piece of a long word starts a line.
- A line from `WORDS` has its writer's name, and its time is no later than its words ask for.
- A mark stays with its word when the same `WORDS` has a word of over 32 characters. A word only goes down with its mark when the line is full.
- `>>` starts a line, a long word's pieces all close at once, and `WORDS` restarts the one-second wait.
- Timeouts, shutdown and the limits on connections and names work, and neither a stuck client nor a full log delays anyone.

The tests in src/simulated run scripted and generated programs on a simulated network, and check the encoder's screen at every step. Many also compare all that each client hears with a plain model, src/model.tests. test/run.stet tries the built relay at its limits. `stet test --scripts` runs them all.

## What's checked at run time
The server panics if its clock is out of range, if a connection that it has accepted doesn't fit, or if data comes from one that it doesn't know. It also checks that a gathered line has a word, though that's proved.
