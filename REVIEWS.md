# Reviews

## 2027-01-07, of 70a5d52
I tried the built program on about 40 forms of separator, on malformed headers and labels, and on 400
drawn mailboxes with known answers. I stopped trees with four signals, ran four commands at once, and
resumed what an older build had begun. I also tried links, `..`, odd names, edited progress, 30 MB
lines, and mailboxes that were cut, grown or replaced during a run. No interruption of this build lost
or repeated mail. I didn't try a real power cut, a full disk, or a real mail program.

Below, `SEP` stands for `From ann@example.org Thu Jan  2 03:04:05 2020`. Each of these runs exits with
0 and gives no warning.

### Bugs, worst first
1. **A message loses all its flags if it begins with `>From ` and has a correct Content-Length.** Mail
   that was delivered twice can begin with such a line, and mutt and Dovecot write that field.

       SEP
       >From bob@example.org Thu Jan  2 03:04:05 2020
       Subject: Hi
       Status: RO
       X-Status: F
       X-Keywords: $Forwarded
       Content-Length: 7

       Hello.

   - Right: a file in cur with FPS, without the four flag fields or the `>` (SPEC.md, and rule 8 of
     NOTES.md). Only a trusted *body* keeps its `>`. Without the Content-Length line, it gives just that.
   - Seen: a file in new with no letters, which still has the `>` and all four fields.

2. **Mail is dated today if its separator's date names a time zone or has no seconds.** Give a message
   the separator `From ann@example.org Thu Jan  2 03:04:05 GMT 2020`.
   - Right: the file is dated 2020-01-02 03:04:05 UTC. NOTES.md says "A file's modification time is the
     date on its separator line, if that has one", and mail programs show that as the time of arrival.
   - Seen: it has the time of the run. So it does with `UTC 2020`, `PST 2020`, `2020 GMT`, `03:04 2020`,
     `2020 remote from foo` and `From - Mon, 04 Mar 2019 10:00:00 GMT`. `-0800 2020` works.
   - Such a separator is also missed if a `>From ` line comes next, so two messages share a file.

3. **A run doesn't notice that its mailbox has been replaced.** Convert 30,000 messages. Meanwhile,
   rename another file over the mailbox, as a mail program does when it compacts one. That file lacks
   the first message, and has a new one at the end.
   - Right: exit code 1, as when the mailbox is edited in place. NOTES.md says that "a run stops if it
     changes meanwhile", and README.md that the code is 0 when all the mail is in place.
   - Seen: `30,000 messages written`, and the new message has no file. The next run refuses the mailbox.

4. **A correct Content-Length isn't trusted if it's folded, or has a blank before its colon.** This is
   minor, since I know of no mail program that writes either. The mailbox is
   `SEP\nContent-Length : 62\n\nSEP\nSubject: in\n\nhi\n\n`, or the same with `Content-Length:\n 62`.
   - Right: one file, as with `Content-Length: 62`. README.md trusts a length that ends exactly at a
     separator or the end, and both spellings are removed as that field.
   - Seen: two files, of which one is empty, and the body's `From ` line is gone.

### Known gaps, for the owner to decide
README.md or NOTES.md names each of these, apart from where I say so. I saw each, and each could hurt.

- **Lost mail.** An older build skips real mail at the top that has `X-IMAP: 1 2`. If it saved progress
  before it was killed, this build finishes the job without that message. That was so in 20 of 30 tries.
- **Split mail.** The unquoted body line `From 10:00 until noon in 2020` splits its message and vanishes
  if the next line is a link, since `https:` counts as a header field.
- **Merged mail.** Two messages share a file if the second's separator is just `From MAILER-DAEMON` or
  has a two-digit year, or if a sender's Content-Length ends at a later `SEP`.
- **Mail marked as deleted.** A sender's `X-Status: D` gives T, even under Thunderbird's separator and
  beside its own `X-Mozilla-Status: 0000`.
- **Repeated mail.** If a converted FOLDER is moved, and one message has been read in Thunderbird since,
  its whole mailbox is written again. Progress that's edited to `{}` passes for an older build's, with
  the same result, though NOTES.md says that an edit by hand counts as damage.
- **Half a message.** A mailbox that's cut off in mid-message gives a file with half of it. The complete
  mailbox is then refused, even at a new path, so the rest needs a new maildir.
- **A skipped mailbox.** With `--tree`, one that begins with a byte-order mark, and has no `.msf`, is
  skipped as not a mailbox. That gets a warning, but the exit code is 0.
- **Lost flags.** A message whose first line isn't a field keeps its flag fields and gets no letters. A
  test asks for that, but NOTES.md says otherwise where the header goes on properly. The same happens
  to `Subject: a\nwrapped\nStatus: RO\n` when it has no body.
- **Unread mail arrives as read** with the labels `Posteingang,Ungelesen` or `5" a,Unread,3" b`.
- **A changed line.** In an mboxo mailbox, an author's `>From me` becomes `From me`.
