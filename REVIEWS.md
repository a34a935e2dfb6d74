# Reviews

## 2027-01-07, at 4d31a88
**No bug found.**

### What was tried, on the built relay
- Marks at the edge of a full line, after `>>`, after words of 29 to 33 characters, with their own times, with `UNDO`, after either wait, and with the backlog full.
- 120 random runs, with about 15,700 commands from two writers who took over and reconnected. Both encoders got the same 7,354 lines, whose text and length of stay matched a separate model. None was early, out of order or a third on the screen.
- Odd times, names and greetings, bad UTF-8, other spaces, text that looks like a command, and the relay's own output sent back to it. Lines of 1,024 and 1,025 bytes, long ones split across packets, one sent a byte at a time, and one cut short.
- Floods from up to 240 clients: no queued line was over 30 ms late, a greeting waited about 2 seconds at worst, and memory peaked near 120 MB. Also 15,000 short connections, clients that don't read, all 256 connections in use, too few file descriptors, a paused process, and a stop while busy.

### For the owner to decide
README.md or NOTES.md gives each of these as a rule, but each could hurt a viewer or a writer. All were seen, and the worst come first.

1. **Captions can go unseen while the writer gets `OK`.** A line that airs while the encoder is reconnecting is never sent. An encoder that read nothing for 34 seconds was still counted by `STATUS`, and then got 70 old lines at once. Should writers be warned?
2. **Anyone who can reach the port can take over,** or keep a relief writer out. With 256 connections greeted and idle, she got no answer until one left. Should there be a sign-in, or a place kept for her?
3. **One mistyped time blanks the screen, and nobody can clear it.** Just after the start, ann sent `CUE 25000 slip`, and bob took over and sent `CUE 0 urgent`. Nothing aired for 25 seconds. Should a takeover or an operator be able to release it?
4. **A mark can still begin a line, or be alone on one.** `WORDS 0 Hello`, a pause of 1.1 seconds and `WORDS 0 .` air as `Hello` and then `.`, as the ticket asks. The 3-second limit does the same with no pause, as in `. Three years ago, the whole`. In a news script, that was 0 lines of 100 at 300 ms a word, 3 of 101 at 400 ms, and 8 of 109 at 500 ms. Should a line wait a moment longer for a mark?
5. **A mark is parted from a long word even when there's room.** `WORDS 0 go to https://www.example.org/news/today . Next` ends with the lines `ay` and `. Next`. Should it join the last piece? NOTES.md's open question, on a mark that doesn't fit, also still needs an answer.
6. **A full backlog refuses the incoming writer,** and even a full stop if its word has to go down a line. Both get `backlog_full`. Should some room be kept for them?
7. **Stopping the relay drops accepted text,** and only the log says so. Its clock then starts again at 0, so a writer who keeps the old one gets `too_far_ahead`. Should it air what's waiting first?
8. **A cut at 32 characters can part a letter from its accent.** 31 `a`s and then `e`, U+0301 and `x` put the accent at the start of the second line. Text without spaces, such as Thai, is cut by the same count. Does the relay have to serve such languages?

### What's called proved
Three slips were planted in a scratch copy. Each left all 176 claims proved, and the tests caught each. So README.md called more proved than is:
- A gathered line was queued under just the first letter of its writer's name, which `LIVE` and `STATUS` would then give. The claims share `pending_line` with the code, and its own claims don't mention the name.
- A gathered line's time was raised to at least 600,000, which holds up all captions for a relay's first ten minutes. The claims of `pending_line` only rule out a time that's too early.
- A bad line closed a greeted client's connection. No claim says when the relay may hang up.

## 2027-01-07, second review, at 2a0bb14
**No bug found.** The review above covered marks and gathered text, so this one looked mostly at sockets, timing and the process.

### What was tried, on the built relay
- 6,390 lines of 8 to 140,000 bytes, with LF or CRLF, split at random around their endings and the 1,024-byte limit. Each got the right reply, or none if it was blank. A line of 1,000 MiB got one error, and left memory at 2 MB.
- A minute of about 53,000 attempts to connect, up to 400 at once, by clients that flooded, stopped reading, half-closed or reset. All 120 queued lines aired in order, each arrived within 6 ms of its start, and no descriptor leaked.
- 4 million commands and 25,000 short turns, after which memory was still 2 MB. The relay used no measurable CPU while it waited, even with every connection in use.
- Writers who close or reset without reading, TCP urgent data, an HTTP request, and an encoder that keeps asking for `STATUS`. A stuck client was dropped after 30 seconds, whether or not the relay was busy. A cue that was 30 seconds ahead aired 28 ms after its time.
- Good and bad `--listen` addresses, IPv6, a second relay on the same port, an immediate restart, other signals, and the shell example in README.md.

### For the owner to decide
All were seen, and the worst come first. The eight questions above are still open.

1. **A relay that's busy or paused can swap two writers' commands.** With 40 other clients flooding, ann sent `CUE 0 last words`, and bob sent `TAKEOVER` 50 ms later. Her cue got `not_your_turn`. When she sent `TAKEOVER` 50 ms before he did, she ended with the turn. Each happened in 10 tries of 10, and in none with 0, 5 or 240 flooding. With the process paused, half a second's lead was lost too, if bob had connected first. Both writers are told, and NOTES.md allows a command to wait unread. Should "took over last" go by when a command arrives, and not when it's read?
2. **Closing the relay's terminal drops accepted text with no trace.** After `CUE 9000 x`, SIGHUP ended the relay at once, without the count of unaired lines that SIGTERM and Ctrl-C log. Under `nohup`'s setting, it carried on. Should SIGHUP be ignored, or stop the relay as they do?
3. **A name or a cue can be invisible.** `WRITER` followed by a space and U+3000 is welcomed, so `STATUS` shows a blank where the live writer should be. `-` and then U+200B looks like nobody, and `ann`, U+2003 and `turn=bob` looks like a second field. A cue of just U+00A0 or U+200B gets `OK`, and holds one of the two lines for a second. Should they be refused?
4. **A lone carriage return doesn't end a command.** `CUE 0 one`, CR, `CUE 0 two`, CRLF gets one `OK`, and viewers read `one CUE 0 two`. NOTES.md makes it a space, while README.md says that a control character gets `bad_text`. Should it be refused?
