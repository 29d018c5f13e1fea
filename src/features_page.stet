// The page for roads and wetlands.
part of view

table shape_title(shape: Shape) -> Str {
  :wetland(_)          => "wetland"
  :boundary_road(_)    => "boundary road"
  :crossing_road(_, _) => "crossing road"
}

fn features_page(edit state: App) {
  if ui.is_pressed(:char('r')) { state.attempt(app => app.add_feature(:boundary_road)) }
  if ui.is_pressed(:char('c')) { state.attempt(app => app.add_feature(:crossing_road)) }
  if ui.is_pressed(:char('w')) { state.attempt(app => app.add_feature(:wetland)) }
  if ui.is_pressed(:char('e')) { state.change_feature() }
  if ui.is_pressed(:char('x')) { state.remove_feature() }

  features = state.plan.features
  ui.panel("Roads and wetlands", height: :fill, () => {
    if features.is_empty() { return ui.text("There are none yet.") }
    state.selected_feature = ui.list("features", features.size, state.selected_feature, index => {
      ui.label("{features[index].name} ({shape_title(features[index].shape)})")
    })
  })

  if features.get(state.selected_feature) is some(selected) {
    ui.panel(selected.name, () => feature_summary(state, selected) catch refused {
      ui.text(refused.message, style: bad)
    })
  }
}

fn feature_summary(state: App, selected: Feature) {
  parcel = state.plat.parcel()
  placed = selected.place(parcel)
  if placed.site is :wetland(wetland) { closure_note(wetland.closure) }
  if placed.site is :boundary_road(edge) {
    length = edge.sum(segment => segment.length())
    ui.text("It runs along {length.to_fixed(2).with_commas()} ft of the boundary.")
  }

  if placed.ground() is some(ground) {
    area = overlap.covered_area(parcel.ring, [ground])
    ui.text("It covers {area.to_fixed(0).with_commas()} sq ft of the parcel.")
  }
}
