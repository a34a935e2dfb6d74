# Live caption relay

A TCP server that takes timed captions from stenographers, and passes them to a broadcast encoder. It wraps their text, shifts late cues to valid times, and lets one writer take over from another in mid-program.

    stet build
    tmp/main --listen 127.0.0.1:7000

There's no sign-in, so listen only on a network that you trust. To put a caption on air, run this in bash:

    exec 3<>/dev/tcp/127.0.0.1/7000; echo ENCODER >&3; head -n 1 <&3
    exec 4<>/dev/tcp/127.0.0.1/7000
    printf 'WRITER ann\nTAKEOVER\nCUE 0 Good evening, and welcome to the news at ten.\n' >&4
    head -n 1 <&3

The encoder gets a line such as `CUE 5210 7130 Good evening, and welcome to the`.

## Protocol
Messages are lines of UTF-8. Times are milliseconds since the relay started.

A client begins with `WRITER name`, `ENCODER` or `OPERATOR`, and gets `WELCOME time`, which tells it the relay's clock. Then each command gets one reply, which may be `ERROR reason`.

| Command | From | Reply |
|-|-|-|
| `TAKEOVER` | a writer, including the first | `OK`. It's now this writer's turn, and only her cues are accepted |
| `CUE time text` | the writer whose turn it is | `OK`. The text airs at that time, or as soon afterward as it can |
| `STATUS` | anyone | `STATUS clock=2350 live=ann turn=bob pending=3 encoders=1`, where `pending` counts lines |

The relay also sends these without being asked:

| Notice | To | Meaning |
|-|-|-|
| `CUE start end text` | encoders | Show this line from `start`, which is now, until just before `end` |
| `RELIEVED name` | the outgoing writer | That writer has taken over |
| `LIVE name` | writers and operators, after the welcome and at each change | This writer is on air. `-` means nobody |

After a takeover, the outgoing writer stays live until all her accepted cues have aired. The incoming writer can start at once, unless the backlog is full, and her cues wait behind them.

| Error | Cause |
|-|-|
| `bad_greeting` | The first line wasn't a greeting, or took over 10 seconds. The connection is closed |
| `bad_command`, `bad_time` | The command is unknown, or its time isn't a whole number below 2^53 |
| `bad_text` | The text is missing, isn't UTF-8, or has a control character or a direction mark |
| `line_too_long` | The line has over 1,024 bytes, counting its ending |
| `not_a_writer`, `not_your_turn` | The client isn't a writer, or it isn't her turn |
| `too_far_ahead` | The cue's time is over 30 seconds from now |
| `backlog_full` | Over 128 lines would be waiting |

## What's proved
**The screen**
- Each line that airs starts later than the one before it, whoever wrote them, and no more than two are ever shown at once.
- Retiming gives a time after every line that has aired, and never before the cue's own time or the present. Beyond that, a line only waits while two others are shown.

**The text**
- A line is read as a cue exactly when it's `CUE`, a time and some printable words. No cue or name that's accepted has a control character or a direction mark.
- A cue is accepted exactly when it's its writer's turn, it isn't too far ahead, and it fits in the backlog. Then she gets `OK`, and all the words that she sent are queued in order, with her name and her time. Otherwise she gets an error. Nothing else is ever queued.
- Wrapping gives lines of at most 32 characters. Only a word that's longer than a line is split, and it loses nothing. Any space ends a word, except a no-break or zero-width one.
- Accepted lines leave the queue only by airing, once each and in order. So at a handoff no cue is cut in two, and the outgoing writer's text comes first.

**The clients**
- Each line that airs is sent once, in order, to every encoder that has greeted the relay and hasn't left, and to nobody else.
- Any writer's `TAKEOVER` gives her the turn, and nothing else moves it until she leaves. The writer who had it is sent `RELIEVED`, even if they have the same name. Only a connected writer can have the turn.
- The live writer is the author of the next line to air, or if none is waiting, whoever has the turn. `STATUS` names her, and whose turn it is.
- Whenever the relay looks at what's due, it airs the next line if it may. After that, the last `LIVE` that each writer and operator was sent names the live writer.
- The relay's messages are passed to their clients' connections once each and in order. A connection with no room for one is dropped, so it never skips a message.

No index or sum in the relay's own code can fail, apart from its count of connections.

## What's only tested
The proofs begin at a whole line from a client, and end when a message is passed to `conns`, which writes to the sockets. They take the time as given. So these are only tested:
- Cutting a connection's bytes into lines, matching them to a client, and noticing that it has left.
- Reading the clock, waking when a line is due, looking at what's due after each event, and writing a line at once while many clients keep the relay busy.
- That a writer's or an operator's greeting is accepted, and that `TAKEOVER` and a bad line each get a reply.
- How messages are spelled, which error a bad line or a refused cue gets, the clock and the counts in `STATUS`, and that `LIVE` isn't repeated.
- That a line is filled with as many words as fit, and just how long it stays up.
- The timeouts, the limits on connections and names, that neither a client who stops reading nor a full log holds anyone up, and shutdown.

Scripted and generated handoffs run on a simulated network, where the first rule above is checked at every step against what an encoder receives. In some, writers and encoders come and go, and all that each client hears has to match a plain model (src/model.tests) to the millisecond. test/run.stet runs a handoff on the built relay with all its connections in use.

## What's checked at run time
The server panics if its clock is out of range, if a connection that it has accepted doesn't fit, or if data comes from one that it doesn't know.
