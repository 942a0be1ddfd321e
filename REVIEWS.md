# Reviews

## 2027-01-07, of 70a5d52
I tried the built program on about 40 forms of separator, on malformed headers and labels, and on 400
drawn mailboxes with known answers. I stopped trees with four signals, ran four commands at once, and
resumed what an older build had begun. I also tried links, `..`, odd names, edited progress, 30 MB
lines, and mailboxes that were cut, grown or replaced during a run. No interruption of this build lost
or repeated mail. I didn't try a real power cut, a full disk, or a real mail program.

Below, `SEP` stands for `From ann@example.org Thu Jan  2 03:04:05 2020`. Each of these runs exits with
0 and gives no warning.

### Bugs, worst first
1. **A message loses all its flags if it begins with `>From ` and has a correct Content-Length.** Mail
   that was delivered twice can begin with such a line, and mutt and Dovecot write that field.

       SEP
       >From bob@example.org Thu Jan  2 03:04:05 2020
       Subject: Hi
       Status: RO
       X-Status: F
       X-Keywords: $Forwarded
       Content-Length: 7

       Hello.

   - Right: a file in cur with FPS, without the four flag fields or the `>` (SPEC.md, and rule 8 of
     NOTES.md). Only a trusted *body* keeps its `>`. Without the Content-Length line, it gives just that.
   - Seen: a file in new with no letters, which still has the `>` and all four fields.

2. **Mail is dated today if its separator's date names a time zone or has no seconds.** Give a message
   the separator `From ann@example.org Thu Jan  2 03:04:05 GMT 2020`.
   - Right: the file is dated 2020-01-02 03:04:05 UTC. NOTES.md says "A file's modification time is the
     date on its separator line, if that has one", and mail programs show that as the time of arrival.
   - Seen: it has the time of the run. So it does with `UTC 2020`, `PST 2020`, `2020 GMT`, `03:04 2020`,
     `2020 remote from foo` and `From - Mon, 04 Mar 2019 10:00:00 GMT`. `-0800 2020` works.
   - Such a separator is also missed if a `>From ` line comes next, so two messages share a file.

3. **A run doesn't notice that its mailbox has been replaced.** Convert 30,000 messages. Meanwhile,
   rename another file over the mailbox, as a mail program does when it compacts one. That file lacks
   the first message, and has a new one at the end.
   - Right: exit code 1, as when the mailbox is edited in place. NOTES.md says that "a run stops if it
     changes meanwhile", and README.md that the code is 0 when all the mail is in place.
   - Seen: `30,000 messages written`, and the new message has no file. The next run refuses the mailbox.

4. **A correct Content-Length isn't trusted if it's folded, or has a blank before its colon.** This is
   minor, since I know of no mail program that writes either. The mailbox is
   `SEP\nContent-Length : 62\n\nSEP\nSubject: in\n\nhi\n\n`, or the same with `Content-Length:\n 62`.
   - Right: one file, as with `Content-Length: 62`. README.md trusts a length that ends exactly at a
     separator or the end, and both spellings are removed as that field.
   - Seen: two files, of which one is empty, and the body's `From ` line is gone.

### Known gaps, for the owner to decide
README.md or NOTES.md names each of these, apart from where I say so. I saw each, and each could hurt.

- **Lost mail.** An older build skips real mail at the top that has `X-IMAP: 1 2`. If it saved progress
  before it was killed, this build finishes the job without that message. That was so in 20 of 30 tries.
- **Split mail.** The unquoted body line `From 10:00 until noon in 2020` splits its message and vanishes
  if the next line is a link, since `https:` counts as a header field.
- **Merged mail.** Two messages share a file if the second's separator is just `From MAILER-DAEMON` or
  has a two-digit year, or if a sender's Content-Length ends at a later `SEP`.
- **Mail marked as deleted.** A sender's `X-Status: D` gives T, even under Thunderbird's separator and
  beside its own `X-Mozilla-Status: 0000`.
- **Repeated mail.** If a converted FOLDER is moved, and one message has been read in Thunderbird since,
  its whole mailbox is written again. Progress that's edited to `{}` passes for an older build's, with
  the same result, though NOTES.md says that an edit by hand counts as damage.
- **Half a message.** A mailbox that's cut off in mid-message gives a file with half of it. The complete
  mailbox is then refused, even at a new path, so the rest needs a new maildir.
- **A skipped mailbox.** With `--tree`, one that begins with a byte-order mark, and has no `.msf`, is
  skipped as not a mailbox. That gets a warning, but the exit code is 0.
- **Lost flags.** A message whose first line isn't a field keeps its flag fields and gets no letters. A
  test asks for that, but NOTES.md says otherwise where the header goes on properly. The same happens
  to `Subject: a\nwrapped\nStatus: RO\n` when it has no body.
- **Unread mail arrives as read** with the labels `Posteingang,Ungelesen` or `5" a,Unread,3" b`.
- **A changed line.** In an mboxo mailbox, an author's `>From me` becomes `From me`.

## 2027-01-07, of d5f5517
The code is the same as above, so I looked elsewhere. These found nothing:
- a kill, ENOSPC, EIO or EACCES at each file call of a small tree's run, and then a second run (2,600
  tries), and the order of its syncs;
- 883 drawn mailboxes with known answers, which mix five kinds of separator and both line endings, have
  separators near multiples of 64 KiB, and grow between runs;
- every Content-Length for one body, dates from the year 1 to 9999, and labels in several charsets;
- 802 odd mailbox names, paths that aren't UTF-8, and links or a pipe in place of a maildir's parts;
- a message of 2.3 GB, and 23 other large shapes, of which the slowest took 14 seconds.

The disk failures were injected, so a real power cut and a real mail program are still untried. `SEP`
is as above. Unless I say otherwise, each run exits with 0 and gives no warning.

### Bugs, worst first
All three need unusual input.

1. **Mail whose lines end in CR alone is erased if it begins with a flag field.** Old Mac programs wrote
   such lines. The mailbox is `SEP\nStatus: RO\rSubject: Hi\r\rHello.\r\n`.
   - Right: a file that has the subject and the text, or else a refusal, as when the separator ends in
     CR too. SPEC.md keeps every byte but the flag fields.
   - Seen: `1 message written`, and the file is empty. `SEP\nSubject: Hi\nStatus: RO\r\rHello.\r\n`
     loses its body in the same way.

2. **A body with no blank line before it loses lines if it mentions a `Content-` field.**

       SEP
       Subject: Log
       The server said
       Status: 404
       Content-Type: text/html
       and hung up.

   - Right: the message unchanged. NOTES.md says that a line like `The server said` "begins the body,
     unless the header goes on properly after it", and this ends in more text, with no blank line.
     With `Server:` in place of `Content-Type:`, it's unchanged.
   - Seen: `Status: 404` is gone. With `X-Status: D` in its place, the message also gets T.

3. **A tree is split between two maildirs if MAILDIR is renamed during the run.** FOLDER has `B`, with
   20,000 messages, `Inbox` and `Z`. While `B` is being converted, run `mv Maildir Moved`.
   - Right: all three in one maildir, or exit code 1 (rule 11 of NOTES.md).
   - Seen: `.B` and `.Z` are in Moved, which has no mail of its own. Inbox's is in a new Maildir.

### Known gaps, for the owner to decide
These are in addition to the list above. I saw each, and each could hurt.

- **Mail that's moved during a tree's run is missed.** While `B` is being converted, move a message from
  `C` to `A`. It gets no file until the next run, though rule 11 says that exit code 0 means that all
  are there. README.md does say to close Thunderbird first.
- **Lost body lines.** `Subject: Order\nDear Bob,\nStatus: shipped\n  2 lamps\n\nThanks.\n` loses the
  `Status` line and the next, since its header seems to go on properly. So it does with a line of one
  space in place of `Dear Bob,`.
- **Unread mail arrives as read** if Thunderbird's `X-Mozilla-Status: 0000` has a stale `Status: RO`
  beside it, since the flags of all fields are added together.
- **Skipped mailboxes.** With `--tree` and no `.msf`, one whose lines end in CR, or whose first separator
  has a two-digit year, "isn't a mailbox". That's a warning, with exit code 0. Skipping 300 MB of the
  first kind took 900 MB of memory, which README.md doesn't list.
- **An unnoticed rewrite.** If a mailbox is reordered in place during a run, and keeps its size and
  modification time, one message is lost and another repeated.
- **An empty maildir passes for a full one.** Remove new, cur and tmp to start again, and leave the
  progress. The run says `0 messages written`.
- **Repeated mail.** After a kill in mid-batch, move the 500 files that had arrived to another folder.
  The next run writes them all again.
