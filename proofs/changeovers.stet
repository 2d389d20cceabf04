// What's true of a shift's prices and searches.

part of purgepath

spec fn is_index(positions: Map<Text, Size>, colors: [Color]) -> Bool {
  (every name, at in positions { at < colors.size and colors[at].name == name })
    and every at in 0..colors.size { positions.get(colors[at].name) == at }
}

proof fn knows_the_colors(shift: Shift, positions: Map<Text, Size>, colors: [Color]) {
  require is_index(positions, colors), are_all_known(shift, name => positions.has(name))
  claim are_all_known(shift, name => colors.any(color => color.name == name))
}

spec fn is_on_sheet(steps: [Step], sheet: PriceSheet) -> Bool {
  is_priced(steps, (from, to, purge) => sheet.price(from, to, purge))
}

spec fn is_on_sheet_where_needed(steps: [Step], sheet: PriceSheet) -> Bool {
  is_priced_where_needed(steps, :production, (from, to, purge) => sheet.price(from, to, purge))
}

// The labels give the best path from the start to every color, with no reserved flush.
spec fn are_labels_from(
  start: Str,
  labels: [Label?],
  sheet: PriceSheet,
  reserved: Set<Text>,
) -> Bool {
  sheet.positions.get(start) is some(at)
    and is_sound(labels, sheet.colors, at, :production, reserved)
    and links_are_priced(labels, sheet.colors, (a, b, purge) => sheet.price(a, b, purge))
    and every end in 0..sheet.colors.size {
      is_best(
        end,
        labels,
        sheet.colors,
        at,
        :production,
        reserved,
        (a, b, purge) => sheet.price(a, b, purge),
      )
    }
}

// The searches keep the shift's reservations, and start from each color that the line may hold.
spec fn is_for(changeovers: Changeovers, shift: Shift) -> Bool {
  (every name in changeovers.reserved { shift.reserved.has(name) })
    and (every name in shift.reserved { changeovers.reserved.has(name) })
    and changeovers.labels.has(shift.start)
    and every job in shift.jobs { changeovers.labels.has(job.color) }
}

spec fn changeover_cost(from: Str, to: Str, changeovers: Changeovers) -> Int? {
  labels = try changeovers.labels.get(from)
  label = try (try labels.get(try changeovers.sheet.positions.get(to)))
  Int(label.total)
}

spec fn changeover_step_count(from: Str, to: Str, changeovers: Changeovers) -> Int? {
  step_count_at(try changeovers.labels.get(from), try changeovers.sheet.positions.get(to))
}

// Any changeover that keeps the rules is a rival of the search's, so it's no cheaper, and at the
// same cost it has no fewer steps.
proof fn no_changeover_is_better(
  other: PurgePath,
  from: Str,
  to: Str,
  shift: Shift,
  changeovers: Changeovers,
) {
  require is_for(changeovers, shift), changeovers.labels.has(from)
  require is_changeover(other, from, to, shift, changeovers.sheet.colors),
    is_on_sheet_where_needed(other.steps, changeovers.sheet)
  claim changeover_cost(from, to, changeovers) is some(cost)
    and changeover_step_count(from, to, changeovers) is some(step_count)
    and ranks_no_lower(cost, step_count, total_cost(other.steps), other.steps.size)

  sheet = changeovers.sheet
  prove sheet.positions.has(from) and sheet.positions.has(to)
  prove is_rival(
    other.steps,
    sheet.colors,
    sheet.positions[from],
    sheet.positions[to],
    :production,
    changeovers.reserved,
    (a, b, purge) => sheet.price(a, b, purge),
  )
}

spec fn is_best_on_sheet(steps: [Step], shift: Shift, sheet: PriceSheet) -> Bool {
  is_best_changeover(steps, shift, sheet.colors, other => is_on_sheet_where_needed(other, sheet))
}

proof fn finds_the_best_changeover(
  path: PurgePath,
  from: Str,
  to: Str,
  shift: Shift,
  changeovers: Changeovers,
) {
  require is_for(changeovers, shift), leads(path.steps, changeovers.sheet.colors, from, to)
  require changeover_cost(from, to, changeovers) == total_cost(path.steps),
    changeover_step_count(from, to, changeovers) == path.steps.size
  claim is_best_on_sheet(path.steps, shift, changeovers.sheet)

  prove every other: PurgePath {
    if is_changeover(other, from, to, shift, changeovers.sheet.colors)
        and is_on_sheet_where_needed(other.steps, changeovers.sheet) {
      is_no_worse(path.steps, other.steps)
    }
  } by {
    no_changeover_is_better(other, from, to, shift, changeovers)
  }
}

// The sheet has the lookup's prices, for each purge that a path could use.

spec fn is_usable(from: Color, to: Color, purge: Purge) -> Bool {
  from != to
    and not is_purge_needless(:production, from, to)
    and (purge == :full or may_leave_a_trace(:production, from, to))
}

spec fn is_row_of(
  row: [Quote],
  from: Color,
  colors: [Color],
  cost_of: fn(Color, Color, Purge) -> Cost?,
) -> Bool {
  row.size <= colors.size and every at, quote in row {
    quote.full
        == (if is_usable(from, colors[at], :full) {
          cost_of(from, colors[at], :full)
        } else {
          none
        })
      and quote.partial
        == (if is_usable(from, colors[at], :partial) {
          cost_of(from, colors[at], :partial)
        } else {
          none
        })
  }
}

spec fn are_rows_of(
  rows: [List<Quote>],
  colors: [Color],
  cost_of: fn(Color, Color, Purge) -> Cost?,
) -> Bool {
  rows.size <= colors.size and every at, row in rows { is_row_of(row, colors[at], colors, cost_of) }
}

// The same of a live lookup, in terms of the answers that it gave.

spec fn is_entry_quoted(price: Cost?, from: Color, to: Color, purge: Purge) -> Bool {
  if is_usable(from, to, purge) {
    is_quote_for_shift(from, to, purge, price)
  } else {
    price is none
  }
}

spec fn is_row_quoted(row: [Quote], from: Color, colors: [Color]) -> Bool {
  row.size <= colors.size and every at, quote in row {
    is_entry_quoted(quote.full, from, colors[at], :full)
      and is_entry_quoted(quote.partial, from, colors[at], :partial)
  }
}

spec fn are_rows_quoted(rows: [List<Quote>], colors: [Color]) -> Bool {
  rows.size <= colors.size and every at, row in rows { is_row_quoted(row, colors[at], colors) }
}

spec fn is_sheet_quoted(sheet: PriceSheet) -> Bool {
  every step: Step {
    if is_step_priced(step, (from, to, purge) => sheet.price(from, to, purge))
        and sheet.colors.has(step.from)
        and sheet.colors.has(step.to) {
      is_quoted_for_shift(step)
    }
  }
}

// The sheet only differs from the table in leaving out the purges that aren't needed.
spec fn is_priced_alike(
  steps: [Step],
  sheet: PriceSheet,
  cost_of: fn(Color, Color, Purge) -> Cost?,
) -> Bool {
  (if is_on_sheet(steps, sheet) { is_priced(steps, cost_of) })
    and if is_priced(steps, cost_of) { is_on_sheet_where_needed(steps, sheet) }
}

spec fn prices_alike(
  sheet: PriceSheet,
  shift: Shift,
  cost_of: fn(Color, Color, Purge) -> Cost?,
) -> Bool {
  (every plan: ShiftPlan {
    if can_be_run(plan, shift, sheet.colors) {
      every_changeover(plan, steps => is_priced_alike(steps, sheet, cost_of))
    }
  })
    and every steps: List<Step> {
      if is_best_on_sheet(steps, shift, sheet) {
        is_best_changeover(steps, shift, sheet.colors, other => is_priced(other, cost_of))
      }
    }
}

// So a plan that keeps the rules has the same prices on the sheet as in the table.
proof fn prices_plans_alike(
  sheet: PriceSheet,
  shift: Shift,
  cost_of: fn(Color, Color, Purge) -> Cost?,
) {
  require are_rows_of(sheet.rows, sheet.colors, cost_of)
  claim prices_alike(sheet, shift, cost_of)

  prove every plan: ShiftPlan {
    if can_be_run(plan, shift, sheet.colors) {
      every_changeover(plan, steps => is_priced_alike(steps, sheet, cost_of))
    }
  } by {
    prove every at, planned in plan.jobs {
      is_priced_alike(planned.changeover.steps, sheet, cost_of)
    } by {
      prices_paths_alike(
        planned.changeover,
        color_before(at, plan.jobs, shift),
        planned.job.color,
        sheet,
        shift,
        cost_of,
      )
    }
  }

  // A rival in the table is a rival on the sheet, so a changeover that's best there is best in
  // both.
  prove every steps: List<Step> {
    if is_best_on_sheet(steps, shift, sheet) {
      is_best_changeover(steps, shift, sheet.colors, other => is_priced(other, cost_of))
    }
  }
}

proof fn prices_paths_alike(
  path: PurgePath,
  from: Str,
  to: Str,
  sheet: PriceSheet,
  shift: Shift,
  cost_of: fn(Color, Color, Purge) -> Cost?,
) {
  require are_rows_of(sheet.rows, sheet.colors, cost_of),
    is_changeover(path, from, to, shift, sheet.colors)
  claim is_priced_alike(path.steps, sheet, cost_of)
}
