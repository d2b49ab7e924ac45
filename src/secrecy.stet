// Proves that nothing gives away the disk or the old map during a search. Each rule compares two
// games that differ only in those. Nothing calls this code.
part of view

// This covers every cell's symbol and colors, and so the names and the cursor too.
pub proof fn map_keeps_secrets(one: App, other: App) {
  require one.differs_only_in_secrets(other)

  claim if map_view.draw(one) returns first {
    if map_view.draw(other) returns second { identical(first, second) }
  }
}

// Add a line here for anything else that the view works out from the game.
pub proof fn words_keep_secrets(one: App, other: App) {
  require one.differs_only_in_secrets(other)

  claim identical(probe_count(one.search), probe_count(other.search))
  claim identical(under_cursor(one), under_cursor(other))
  claim identical(news(one), news(other))
  claim identical(bindings_for(one), bindings_for(other))
  claim identical(one.outcomes(), other.outcomes())
  claim if notebook.Page.of(one) returns first {
    if notebook.Page.of(other) returns second { identical(first, second) }
  }
}

// The games stay alike, cursor and all, until a probe ends a search or the detector answers them
// differently.
pub fn commands_keep_secrets(edit one: App, edit other: App, command: Command) -> ProofOnly<Bool> {
  claim result

  spec were_alike = one.differs_only_in_secrets(other)
  one.perform(command)
  other.perform(command)
  spec is_earned =
    command is :probe and (one.probed != other.probed or one.search.status is not :searching)
  prove if were_alike and not is_earned { one.search.differs_only_in_secrets(other.search) } by {
    cases command is :probe
  }

  prove if were_alike and command is :guess(_) { one.differs_only_in_secrets(other) }
  prove if were_alike and command is :next_crossing { one.differs_only_in_secrets(other) }
  prove if were_alike and command is :take_up_last { one.differs_only_in_secrets(other) }
  prove if were_alike and command is :step(_, _) | :pan(_, _) { one.differs_only_in_secrets(other) }
  prove if were_alike and command is :lay_draft | :use_tool(_) {
    one.differs_only_in_secrets(other)
  }

  prove if were_alike and command is :next_stop | :previous_stop {
    one.differs_only_in_secrets(other)
  }

  prove if were_alike and not is_earned { one.differs_only_in_secrets(other) } by { cases command }
  proof_only(if were_alike and not is_earned { one.differs_only_in_secrets(other) })
}

pub fn resizing_keeps_secrets(
  edit one: App,
  edit other: App,
  columns: Size,
  rows: Size,
) -> ProofOnly<Bool> {
  claim result

  spec were_alike = one.differs_only_in_secrets(other)
  one.resize_map(columns, rows)
  other.resize_map(columns, rows)
  proof_only(if were_alike { one.differs_only_in_secrets(other) })
}
