// What the analyst can do on the Lots page.
part of app

// Selects a lot, and a line beside it.
pub fn App.select_lot(edit self, lot: Size) {
  :laid_out(layout) = @plat.value else return
  @selected_lot = lot % layout.division.lots.size
  chosen = layout.division.lots[@selected_lot]
  if chosen.is_beside(@selected_line) { return }
  for side in chosen.sides {
    if side.source is :line(line) { @selected_line = line }
  }
}

// Selects a line, and a lot beside it.
pub fn App.select_line(edit self, line: Size) {
  :laid_out(layout) = @plat.value else return
  lots = layout.division.lots
  @selected_line = line % max(layout.division.cuts.size, 1)
  if @selected_lot < lots.size and lots[@selected_lot].is_beside(@selected_line) { return }
  @selected_lot = lots.find_where(lot => lot.is_beside(@selected_line)) else 0
}

// Divides the selected lot, square to the middle of its longest side.
pub fn App.add_line(edit self) {
  layout = @plat.layout()
  sides = geometry.sides(layout.division.lots[@selected_lot].corners)
  base = sides.max_by(side => side.length()) else panic("a lot has sides")
  var divided = copy layout.division
  divided.cut(@selected_lot, division.square_to(base)) catch _ {
    fail refusal("Lot {@selected_lot + 1} is too small to divide.")
  }

  @selected_line = divided.cuts.size - 1
  @revise(draft => draft.lines = divided.lines())
}

// Removes the selected line, or the one that no longer fits.
pub fn App.remove_line(edit self) {
  if @plat.value is :snagged(_, :line(stray)) {
    return @revise(draft => _ = draft.lines.remove(stray))
  }

  line = @selected_line
  if @divided().dependent_on(line) is some(later) {
    fail refusal("Line {letter(later)} ends on line {letter(line)}, so remove it first.")
  }

  @revise(draft => _ = draft.lines.remove(line))
}

// The division, for an action that needs a selected line.
fn App.divided(self) -> read Division {
  layout = @plat.layout()
  if layout.division.cuts.is_empty() {
    fail refusal("There's no dividing line yet. Press n to add one.")
  }

  layout.division
}
