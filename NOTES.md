# Notes

## Open questions
- **Is `>From ` part of a message's bytes?** An mbox adds a `>` to body lines that begin with
  `From `. We take that as the mailbox's packaging, like the separator line, and undo it (mboxrd).
  A mailbox that didn't quote lines which already had a `>` (mboxo) loses one from those.
- **Is folder data skipped when it isn't at the top?** No. Any sender can add the `X-IMAP` field that
  marks it, so further down it's converted as mail.
- **Do names in new get an info suffix?** The spec says that each name has one, so they end in `:2,`,
  though delivery programs leave it off there.

## Rules that must always hold
1. Every message except folder data ends up in exactly one file, however often the conversion is
   interrupted.
2. A message's bytes are unchanged, apart from the removed flag fields.
3. A file's info suffix lists its message's flags in ascending order, with none repeated.
4. My mail program never sees half a message: each file is written to tmp and synced before it's
   moved into place.
5. The saved progress never points past a message whose file isn't in place.
6. No two files get the same name, and mail that's already in the maildir is never replaced.
7. My mailbox is never changed.
