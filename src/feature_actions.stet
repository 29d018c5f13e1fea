// What the analyst can do on the page for roads and wetlands.
part of app

pub fn App.add_feature(edit self, kind: FeatureKind) {
  _ = @plat.parcel()
  @form = form.new_feature(kind, @plan.features.size)
}

pub fn App.change_feature(edit self) {
  current = @plan.features.get(@selected_feature) else return
  @form = form.change_feature(@selected_feature, current)
}

pub fn App.remove_feature(edit self) {
  position = @selected_feature
  if position < @plan.features.size { @revise(draft => _ = draft.features.remove(position)) }
}

fn App.put_feature(edit self, position: Size, entered: Feature) {
  _ = entered.place(@plat.parcel())
  @revise(draft => {
    if position < draft.features.size {
      draft.features[position] = entered
    } else {
      draft.features.push(entered)
    }
  })

  @selected_feature = position
}
