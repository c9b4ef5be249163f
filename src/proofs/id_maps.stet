part of id_maps

pub proof fn only_one_is_by_id<V: Copy>(a: Map<Id, V>, b: Map<Id, V>) {
  require have_same_entries(a, b), is_by_id(a), is_by_id(b)
  claim identical(a, b)

  maps_go_by_entries()
  same_members_sorted(a.keys(), b.keys(), (x, y) => x < y)
  prove identical(a.entry_list(), b.entry_list())
}
