part of survey

pub proof fn soundness_ignores_bytes(a: [Entry], b: [Entry]) {
  require has_sound_names(a), a.size == b.size
  require every at in 0..a.size { a[at].name == b[at].name and a[at].depth == b[at].depth }
  decreases a.size
  claim has_sound_names(b)

  prove every at in 1..a.size { is_child(a, at) == is_child(b, at) }
  prove every at in 1..a.size {
    if is_child(b, at) { has_sound_names(subtree_at(b, at)) }
  } by {
    soundness_ignores_bytes(subtree_at(a, at), subtree_at(b, at))
  }
}
