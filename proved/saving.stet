// Rules about saving and loading a store.
part of proved

// What a store saves is accepted, and has the same records, numbers, order and next number.
pub fn save_then_load<L: Layout>(store: Store<L>) -> Store<L> fails Unloadable {
  claim succeeds and result.agrees_with(store)

  saved = store.save()
  loaded = Store<L>.load(saved)
  proof stores.saved_form_is_unambiguous(loaded, saved, store, saved)
  loaded
}

// Stores that agree in those four save the same bytes, whatever their history.
pub fn equal_stores_save_alike<L: Layout>(a: Store<L>, b: Store<L>) -> Bool {
  claim result == a.agrees_with(b)

  (saved_a, saved_b) = (a.save(), b.save())
  proof if a.agrees_with(b) { stores.saved_form_is_unique(a, saved_a, b, saved_b) }
  proof if saved_a == saved_b { stores.saved_form_is_unambiguous(a, saved_a, b, saved_b) }
  saved_a == saved_b
}

// Saved bytes are refused if they're cut short anywhere, or have anything after their end.
pub fn load_wrong_length<L: Layout>(store: Store<L>, size: Size, extra: [u8]) -> Bool {
  claim result

  saved = store.save()
  if size == saved.size or size > saved.size + extra.size { return true }
  longer = copy saved + extra
  changed = longer[..size]
  loaded = Store<L>.load(changed) catch _ { return true }
  proof if size < saved.size {
    stores.saved_form_is_unambiguous(loaded, changed, store, saved)
  } else {
    stores.saved_form_is_unambiguous(store, saved, loaded, changed)
  }

  false
}
