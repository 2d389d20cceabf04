// What's true of a shift's prices and searches.

part of purgepath

spec fn is_index(positions: Map<Text, Size>, colors: [Color]) -> Bool {
  (every name, at in positions { at < colors.size and colors[at].name == name })
    and every at in 0..colors.size { positions.get(colors[at].name) == at }
}

spec fn is_on_sheet(steps: [Step], sheet: PriceSheet) -> Bool {
  is_priced(steps, (from, to, purge) => sheet.price(from, to, purge))
}

spec fn price_if_usable(
  from: Color,
  to: Color,
  purge: Purge,
  start: Str,
  sheet: PriceSheet,
  reserved: Set<Text>,
) -> Cost? {
  if may_leave(from, start, reserved) { sheet.price(from, to, purge) } else { none }
}

// The labels give the cheapest path from the start to every color, with no reserved flush.
spec fn are_labels_from(
  start: Str,
  labels: [Label?],
  sheet: PriceSheet,
  reserved: Set<Text>,
) -> Bool {
  sheet.positions.get(start) is some(at)
    and is_sound(labels, sheet.colors, at, :production)
    and links_are_priced(
      labels,
      sheet.colors,
      (a, b, purge) => price_if_usable(a, b, purge, start, sheet, reserved),
    )
    and every end in 0..sheet.colors.size {
      is_cheapest(
        end,
        labels,
        sheet.colors,
        at,
        :production,
        (a, b, purge) => price_if_usable(a, b, purge, start, sheet, reserved),
      )
    }
}

// The searches keep the shift's reservations, and start from each color that the line may hold.
spec fn is_for(changeovers: Changeovers, shift: Shift) -> Bool {
  (every name in changeovers.reserved { shift.reserved.has(name) })
    and (every name in shift.reserved { changeovers.reserved.has(name) })
    and changeovers.labels.has(shift.start)
    and every job in shift.jobs { changeovers.labels.has(job.color) }
}

spec fn changeover_cost(from: Str, to: Str, changeovers: Changeovers) -> Int? {
  labels = try changeovers.labels.get(from)
  label = try (try labels.get(try changeovers.sheet.positions.get(to)))
  Int(label.total)
}
