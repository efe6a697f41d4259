// Why every node is part of some whole tree, so that any choice at all makes a forest ambiguous.

part of forest

// `count` relies on this when it takes any cycle to mean infinitely many trees.
pub proof fn every_node_is_in_a_tree(whole: Forest, id: Int) {
  require 0 <= id < whole.node_count()

  spec layout = whole.layout
  claim layout.is_in_a_tree(id)

  prove every derivation: Derivation {
    if child_has(layout, NodeId(id), derivation) { layout.is_in_a_tree(id) }
  } by {
    tree_extends_to_the_root(layout, id, derivation, id)
  }
}

proof fn tree_extends_to_the_root(layout: Layout, id: Int, derivation: Derivation, target: Int) {
  require layout.is_forest(), 0 <= id < layout.nodes.size
  require layout.has(id, derivation) or (layout.is_token(id) and id == target)
  require layout.goes_through(id, derivation, target)
  decreases id
  claim layout.is_in_a_tree(target)

  if id == 0 { return }
  has_setting(layout, id)
  prove every setting: Setting {
    if setting.is_around(layout, id) { layout.is_in_a_tree(target) }
  } by {
    fills_its_setting(layout, setting, id, derivation)

    // The parent's tree holds this one, so it has the target too.
    prove layout.goes_through(setting.parent, setting.with_child(layout, id, derivation), target)
    tree_extends_to_the_root(
      layout,
      setting.parent,
      setting.with_child(layout, id, derivation),
      target,
    )
  }
}

// Where a node stands under an earlier one, with a tree for the alternative's other child.
spec data Setting { parent: Int, alternative: Alternative, sibling: Derivation }

spec fn Setting.is_around(self, layout: Layout, id: Int) -> Bool {
  Alternative { prefix, last, .. } = @alternative
  0 <= @parent < id
    and layout.row(@parent).has(@alternative)
    and @alternative.has_child(id)
    and child_has(layout, if @is_last(id) { prefix } else { last }, @sibling)
}

spec fn Setting.is_last(self, id: Int) -> Bool {
  @alternative.last is some(last) and Int(last) == id
}

spec fn Setting.with_child(self, layout: Layout, id: Int, child: Derivation) -> Derivation {
  if @is_last(id) { return joined(layout, @alternative, @sibling, child) }
  joined(layout, @alternative, child, @sibling)
}

proof fn has_setting(layout: Layout, id: Int) {
  require layout.is_forest(), 0 < id < layout.nodes.size

  spec goal = any setting: Setting { setting.is_around(layout, id) }
  claim goal

  prove every parent in 0..id {
    every alternative in layout.row(parent) {
      if alternative.has_child(id) { goal }
    }
  } by {
    is_last = alternative.last is some(last) and Int(last) == id
    other = if is_last { alternative.prefix } else { alternative.last }
    prove every sibling: Derivation {
      if child_has(layout, other, sibling) { goal }
    } by {
      prove Setting { parent, alternative, sibling }.is_around(layout, id)
    }
  }
}

proof fn fills_its_setting(layout: Layout, setting: Setting, id: Int, child: Derivation) {
  require layout.is_well_formed(),
    setting.is_around(layout, id),
    layout.is_token(id) or layout.has(id, child)

  spec filled = setting.with_child(layout, id, child)
  claim layout.gives(setting.alternative, filled), layout.has(setting.parent, filled)
  claim layout.fits(layout.nodes[setting.parent], setting.alternative)
}

// A node has two trees exactly when the forest has more alternatives than it needs.
proof fn any_choice_is_ambiguous(layout: Layout) {
  require layout.is_forest()
  claim (layout.packed.size > layout.nodes.count(node => node.kind is not :token))
    == layout.has_two(0)

  alternatives_add_up(layout, layout.nodes.size)
  prove every id in 0..layout.nodes.size {
    if layout.row(id).size > 1 { layout.has_two(0) }
  } by {
    choice_gives_two(layout, id)
    two_extend_to_the_root(layout, id)
  }

  if has_no_choice(layout, layout.nodes.size) {
    prove every a: Derivation {
      every b: Derivation {
        if layout.has(0, a) and layout.has(0, b) { a == b }
      }
    } by {
      no_choice_gives_one(layout, 0, a, b)
    }
  }
}

spec fn has_no_choice(layout: Layout, done: Int) -> Bool {
  every id in 0..done { layout.row(id).size <= 1 }
}

proof fn alternatives_add_up(layout: Layout, done: Int) {
  require layout.is_forest(), 0 <= done <= layout.nodes.size

  spec needed = layout.nodes[..done].count(node => node.kind is not :token)
  claim layout.offsets[done] >= needed,
    (layout.offsets[done] == needed) == has_no_choice(layout, done)

  if done == 0 { return }
  id = done - 1
  alternatives_add_up(layout, id)
}

proof fn choice_gives_two(layout: Layout, id: Int) {
  require layout.is_forest(), 0 <= id < layout.nodes.size, layout.row(id).size > 1
  claim layout.has_two(id)

  row = layout.row(id)
  live_alternative_gives(layout, id, row[0])
  live_alternative_gives(layout, id, row[1])
  prove every derivation: Derivation {
    not (layout.gives(row[0], derivation) and layout.gives(row[1], derivation))
  } by {
    no_derivation_is_repeated(layout, id, 0, 1, derivation)
  }
}

proof fn two_extend_to_the_root(layout: Layout, id: Int) {
  require layout.is_forest(), 0 <= id < layout.nodes.size, layout.has_two(id)
  decreases id
  claim layout.has_two(0)

  if id == 0 { return }
  has_setting(layout, id)
  prove not layout.is_token(id)

  prove every setting: Setting {
    if setting.is_around(layout, id) { layout.has_two(0) }
  } by {
    prove every a: Derivation {
      every b: Derivation {
        if layout.has(id, a) and layout.has(id, b) and a != b { layout.has_two(setting.parent) }
      }
    } by {
      fills_its_setting(layout, setting, id, a)
      fills_its_setting(layout, setting, id, b)
    }

    two_extend_to_the_root(layout, setting.parent)
  }
}

proof fn no_choice_gives_one(layout: Layout, id: Int, a: Derivation, b: Derivation) {
  require layout.is_well_formed(),
    has_no_choice(layout, layout.nodes.size),
    layout.has(id, a),
    layout.has(id, b)
  decreases a.weight()
  claim a == b

  only = layout.row(id)[0]
  if only.prefix is some(prefix)
      and a is :token(x) | :phrase(x, _)
      and b is :token(y) | :phrase(y, _) {
    no_choice_gives_one(layout, Int(prefix), x, y)
  }

  if only.last is some(last) and a is :phrase(_, x) and b is :phrase(_, y) {
    no_choice_gives_one(layout, Int(last), x, y)
  }
}
