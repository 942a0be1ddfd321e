# Notes

## Rules that must always hold
1. Every message except folder data ends up in exactly one file, in its own mailbox's place, however
   often a run is interrupted. Within README.md's limits, exit code 0 means that all are there, and that
   every mailbox was still as the run had read it.
2. A message loses nothing but the flag fields in its header, and the mailbox's quoting. Its other
   bytes are unchanged.
3. A file's info suffix lists its message's flags in ascending order, with none repeated.
4. A mail program never sees half a file: each is written to tmp and synced before it's moved into place.
5. The saved progress never points past a message whose file isn't in place, and one damaged byte in it
   never makes a run skip or repeat mail.
6. No two files get the same name, no two mailboxes of a tree share a place, and mail that's already in
   the maildir is never replaced.
7. Neither a mailbox nor anything under FOLDER is ever changed, and nothing is written outside MAILDIR,
   whatever the names.
8. A message has P exactly when its header has the bit 1000 (hexadecimal) in X-Mozilla-Status, or the
   keyword `$Forwarded`.
9. A Status or X-Status value with any character outside its list never changes a file's name or
   folder.
10. A message that has Gmail's separator, and X-Gmail-Labels in its header, has S exactly when none of
    its labels is `Unread`. Any other gets its flags and folder from its flag fields alone.

## Other rules
Headers and flags:
- The flag fields are Status, X-Status, X-Keywords, X-UID, X-IMAPbase, Content-Length, X-Mozilla-Status,
  X-Mozilla-Status2 and X-Mozilla-Keys.
- A line that's neither a field nor indented is never removed, and gives no flags. A `From ` line at the
  very top never begins the body, and a line of nothing but CRs counts as blank.
- A field that's kept whole because it has text after a CR gives no flags or keywords, and so no P. An
  X-Gmail-Labels field with such a CR still counts.
- X-Mozilla-Status is read in the same way for all of its flags: in either case, folded or not, and
  with either line ending. A value that isn't a hexadecimal number up to ffff gives none.
- The flags of all of a message's flag fields are added together, even where they repeat or disagree.
- Gmail's labels are unfolded and decoded (RFC 2047) before they're split. An encoded word in an unknown
  charset is read as it's written. Quotes pair up from the left, and a last one with no partner hides no
  comma.
- A label is trimmed of spaces and tabs, and has to match exactly, so `"Unread"` with its quotes doesn't.
  Other labels give no flag and no warning.
- Keywords other than `$Forwarded` are left out, with one warning in each run, even of a tree, and even
  where Gmail's labels count.

Splitting and dates:
- A line that README.md's rule makes body text doesn't count as a separator for Content-Length either.
  If added text begins with one, the last message has grown, and the mailbox is refused as changed.
- Where a Content-Length field is trusted, that body's `>From ` lines are left alone. Those anywhere in
  its header still lose a `>`. The header is found as if they had, so `>From ` can begin one.
- In a separator's date, the weekday is ignored, and names can be in either case. If it has two zones, the
  first counts. An offset such as +2400 makes it impossible.

Files:
- Messages that are marked as deleted, and identical messages, are all converted.
- Names in new have an info suffix too, and so end in `:2,`.
- A resumed run's names have the process id of the run that began the conversion.
- New files and folders are private to the user.

Runs and their progress:
- The mailbox has to be a regular file, and isn't locked. If it's replaced or removed during a run, the
  file that was opened is converted to its end before the run fails.
- Without `--tree`, a run that fails prints no count.
- A batch also ends at 16 MiB, and the progress is saved after each.
- A mailbox is known by its contents, so each run first reads all of it. A moved or copied one carries on.
  Any change but added mail, at a path where it has been seen, is refused. A run on a mailbox doesn't
  carry on with a shorter copy of it that counted as another mailbox.
- A file of an interrupted run's last batch, which the progress doesn't cover yet, is written again
  if it leaves the maildir before the next run. Reading or flagging it is harmless.
- A resumed run waits, and says so, until it can list new and cur without either changing. It goes by
  the folders' modification times.
- Several mailboxes can go into one maildir. Runs on the same maildir wait for each other.
- Damaged progress is never replaced. An edit by hand counts as damage, unless it takes away the checksum.
- If an older build was interrupted, messages are split in its way as far as its last file. If that ends
  in mid-message, the rest gets a file of its own. Mail at the top that it took for folder data is
  written, with the count 0, unless it had saved progress past it.

With `--tree`:
- A file is a mailbox if the command would accept it alone, so one of only blank lines is an empty one.
- A file that can't be read is taken for a mailbox, so no other may have its place.
- A file that has an index but isn't a mailbox has no place. If FOLDER has nothing else, it has no
  mailbox. That's never said of a FOLDER with a directory that can't be listed.
- A folder or a link whose name is ignored is ignored too, with all that's in it, and with no warning.
- What's skipped or can't be listed is reported before any mailbox is converted.
- A name is too long when MAILDIR's disk says so.
- A mailbox fails if its subfolder is a symbolic link, or if the disk takes its name for a folder
  that's spelled otherwise, as one that ignores case may. MAILDIR and FOLDER may be links.
- A subfolder is only made for a mailbox, and not for the directories above one.
- What a mailbox wrote before it failed stays, and isn't in the sum unless its line had been printed.
- A mailbox has changed if a link has replaced it, or a directory above it in FOLDER, even if that link
  leads to the same file.
- A control character in a name, other than a tab, is printed as an escape, such as `\x0a`.
- Each place is locked only while its own mailbox is converted.
