// Takes over a conversion that an older build began, in the steps that older_builds.stet gives.
part of convert

fn Run.catch_up(edit self, source: Mailbox, index: Size, edit warning: KeywordWarning) {
  claim never uses Maildir.save_progress except [Run.commit_older_batch, Run.adopt_current_rules]
  claim if succeeds {
    was_saved_last(@progress) and @progress.conversions[index].rules is :current
  }

  // Nothing else moves the progress, and the older rules apply until no file is left past it.
  claim before Run.commit_older_batch(run) { is_saved_or_unchanged(run.progress, old @progress) }
  claim before Run.adopt_current_rules(run) {
    is_saved_or_unchanged(run.progress, old @progress)
      and last Run.commit_older_batch returned false
  }

  // Only this conversion's own files count as being in place.
  claim before Run.commit_older_batch(_, _, at, in_place) {
    any Maildir.counts_in_place(_, stamp) returned found {
      at == index
        and stamp == (old @progress).conversions[index].stamp
        and identical(found, in_place)
    }
  }

  // The message at the top isn't written again if it was found in place.
  claim Run.deliver_skipped_top.calls.size <= 1
  claim before Run.deliver_skipped_top {
    last Maildir.counts_in_place returned found and not found.has(0)
  }

  conversion = @progress.conversions[index]
  @target.remove_drafts(conversion.stamp)
  in_place = @target.counts_in_place(conversion.stamp)
  last_count = in_place.keys().max() else 0
  if conversion.offset == 0 and last_count > 0 and not in_place.has(0) {
    @deliver_skipped_top(source, conversion, edit warning)
  }

  while @commit_older_batch(source, index, in_place, last_count, edit warning) {}
  @adopt_current_rules(index)
}

// The count 1 has gone to the next message, so this one gets 0.
fn Run.deliver_skipped_top(
  edit self,
  source: Mailbox,
  conversion: Conversion,
  edit warning: KeywordWarning,
) {
  claim before Maildir.deliver(_, files) {
    any mail_taken_for_folder_data returned some(mail) {
      files.size == 1 and is_file_for(conversion.stamp, 0, mail, files[0])
    }
  }

  mail = mail_taken_for_folder_data(source, conversion.end) else return
  warning.give_for([mail])
  @target.deliver([file_for(conversion.stamp, 0, mail)])
  @written += 1
}

// Returns the message at the top, if it's mail that an older build would have skipped.
fn mail_taken_for_folder_data(source: Mailbox, end: Size) -> Mail? {
  top = try source.first_message(end, :older)
  if is_folder_data(top, :older) and not is_folder_data(top, :current) {
    to_mail(top.unquoted())
  } else {
    none
  }
}

// Returns false if there's no message left up to `last_count`.
fn Run.commit_older_batch(
  edit self,
  source: Mailbox,
  index: Size,
  in_place: Set<Size>,
  last_count: Size,
  edit warning: KeywordWarning,
) -> Bool {
  // The batch is read from the saved offset, and is committed once, as it was read.
  claim before Mailbox.batches(_, start, end, _, rules) {
    start == (old @progress).conversions[index].offset
      and end == (old @progress).conversions[index].end
      and rules is :older
  }

  claim if succeeds { is_saved_or_unchanged(@progress, old @progress) }
  claim Batches.next.calls.size <= 1 and Run.commit.calls.size <= 1
  claim before Run.commit(run, at, batch, found) {
    run.progress == old @progress
      and at == index
      and identical(found, in_place)
      and last Batches.next returned some(read)
      and read == batch
  }

  conversion = @progress.conversions[index]
  if conversion.count >= last_count { return false }
  limits = BatchLimits { ..@limits, messages: min(@limits.messages, last_count - conversion.count) }
  var batches = source.batches(conversion.offset, conversion.end, limits, :older)
  batch = batches.next() else return false
  warning.give_for(batch.mail)
  @commit(index, batch, in_place)
  true
}

// This has to be saved before any file is counted by the current rules.
fn Run.adopt_current_rules(edit self, index: Size) {
  claim if succeeds {
    was_saved_last(@progress) and @progress.conversions[index].rules is :current
  }

  claim before Maildir.save_progress(_, saved) {
    was = (old @progress).conversions
    saved.conversions == was.with_item_at(index, Conversion { ..was[index], rules: :current })
  }

  @progress.conversions[index].rules = :current
  @target.save_progress(@progress)
}
