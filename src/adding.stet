// How a load stores a batch: it judges the readings, checks their spans, and commits the new ones.
part of store

// Stores the batch's new readings, all or none. When it returns, every verdict is durable.
pub fn Store.add(edit self, batch: [Reading]) -> List<Verdict> {
  claim if succeeds { io.Folder.sync returned _ and append never failed }
  claim if succeeds {
    after append(_, _) returned _ { save_head returned _ }
  }

  claim if succeeds { result.size == batch.size }

  // The verdicts are this batch's, and its fresh readings have been committed.
  claim if succeeds {
    any Store.judge(_, _, judged) returned judgment {
      judged == batch
        and judgment.verdicts == result
        and any filing.plan(_, planned) returned additions {
          planned == judgment.fresh
            and any Store.commit(_, committed) returned _ { identical(committed, additions) }
        }
    }
  }

  // It's judged under the lock, against what's committed by then.
  claim before Store.refresh(_) { io.Folder.lock returned _ }
  claim before Store.judge(_, _, _) { Store.refresh returned _ }

  claim before save_head(_, saved) { keeps_span(saved) }

  // No reading is stored or called a duplicate until its span's files have been checked.
  claim before Store.commit(_, _) { Store.check_spans returned _ }
  claim if succeeds {
    every Store.check_spans(_, starts) returned _ {
      every at in 0..batch.size {
        result[at] is :conflict(_) or starts.has(catalog.span_start(@catalog.span, batch[at].time))
      }
    }
  }

  // The memory that the next batch gets has only readings that were read or committed.
  claim every disk: OnDisk {
    if (old @memory).agrees_with(disk) and blocks_agree_with(disk) and commits_agree_with(disk) {
      @memory.agrees_with(disk)
    }
  }

  _lock = @folder.lock()
  @recover()

  // The memory is put back only after the commit, so it never has a reading that wasn't stored.
  var memory = replace(edit @memory, Memory())
  judgment = @judge(edit memory, batch)
  @check_spans(acknowledged_spans(@catalog.span, batch, judgment.verdicts))
  additions = filing.plan(@catalog, judgment.fresh)
  @commit(additions)
  prove every next in judgment.fresh {
    any addition in additions { addition.readings.has(next) }
  }

  memory.end_batch(additions)
  @memory = memory
  judgment.verdicts
}

spec fn commits_agree_with(disk: OnDisk) -> Bool {
  every Store.commit(_, additions) returned _ {
    every addition in additions {
      every next in addition.readings { disk.of(addition.segment.id).has(next) }
    }
  }
}

// Appends each addition to its file, and then saves a head that lists them all.
fn Store.commit(edit self, additions: [Addition]) {
  // No write can land on bytes that the catalog counts.
  proved require additions.all_distinct(addition => addition.segment.id.start)
  proved require every addition in additions { addition.continues(@catalog) }

  claim if succeeds and not additions.is_empty() { save_head returned _ }
  claim before save_head(_, head) {
    every addition in additions {
      head.open.has(addition.segment)
        and any append(_, draft) returned _ { draft == addition.draft }
    }
  }

  // Nothing else is written, and nothing that was committed is dropped.
  claim before append(_, draft) { additions.any(addition => addition.draft == draft) }
  claim before save_head(_, head) {
    head.span == old @catalog.span
      and head.seals_size == old @seals_size
      and every segment in old @catalog.open {
        head.open.has(segment) or additions.any(addition => addition.segment.id == segment.id)
      }
  }

  if additions.is_empty() { return }

  // The catalog changes only after the commit, so it never lists what a failed batch wrote.
  var next = Catalog { span: @catalog.span, open: @catalog.open }
  for done, addition in additions {
    invariant every i in 0..done { next.open.has(additions[i].segment) }
    invariant every i in 0..done {
      any append(_, draft) returned _ { draft == additions[i].draft }
    }

    append(@folder, addition.draft)
    next.put_open(addition.segment)
  }

  save_head(@folder, @next_head(next.open, @seals_size))
  @catalog.open = next.open
}

// Returns the start of each span that has a reading to be acknowledged.
fn acknowledged_spans(span: Span, batch: [Reading], verdicts: [Verdict]) -> Set<Timestamp> {
  require verdicts.size == batch.size
  claim every at in 0..batch.size {
    verdicts[at] is :conflict(_) or result.has(catalog.span_start(span, batch[at].time))
  }

  var starts = Set<Timestamp>()
  for at, verdict in verdicts {
    if verdict is not :conflict(_) { starts.add(catalog.span_start(span, batch[at].time)) }
  }

  starts
}

// Fails if a query of a span that begins at one of `starts` would meet damage.
fn Store.check_spans(edit self, starts: Set<Timestamp>) {
  claim if succeeds {
    (@seals_size == 0 or Inspector.check(name: "seals", size: @seals_size) returned _)
      and have_been_checked(:open, @catalog.open, starts)
      and have_been_checked(:sealed, @catalog.sealed, starts)
  }

  if @seals_size > 0 { @inspector.check(@folder, seals_name, @seals_size) }
  files = @catalog.files()
  for done, file in files {
    invariant every at in 0..done {
      not starts.has(files[at].segment.id.start)
        or Inspector.check(name: files[at].name(), size: files[at].segment.size) returned _
    }

    if starts.has(file.segment.id.start) {
      @inspector.check(@folder, file.name(), file.segment.size)
    }
  }
}

spec fn have_been_checked(state: State, segments: [Segment], starts: Set<Timestamp>) -> Bool {
  every segment in segments {
    not starts.has(segment.id.start)
      or Inspector.check(name: state.file_name(segment.id), size: segment.size) returned _
  }
}
