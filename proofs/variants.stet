// Lists every way to give each group an order, which counts the tree's valid orders.

part of shape

pub spec fn factorial(count: Int) -> Int {
  decreases count

  if count <= 1 { 1 } else { factorial(count - 1) * count }
}

spec fn with_inserted(ids: [Id], at: Int, id: Id) -> [Id] {
  if 0 <= at <= ids.size { ids[..at] + [id] + ids[at..] } else { ids }
}

// Each of the rows, with the id put in at each of its first `places` indexes.
spec fn insertions(rows: [List<Id>], id: Id, places: Int) -> [List<Id>] {
  decreases places

  if places <= 0 {
    []
  } else {
    insertions(rows, id, places - 1) + rows.map(row => with_inserted(row, places - 1, id))
  }
}

proof fn insertions_are_distinct(rows: [List<Id>], id: Id, places: Int) {
  require rows.all_distinct(row => row),
    0 <= places,
    every row in rows { places <= row.size + 1 and not row.has(id) }

  spec all = insertions(rows, id, places)

  decreases places

  claim all.size == rows.size * places and all.all_distinct(row => row)
  claim every longer in all {
    any at in 0..places {
      at < longer.size and longer[at] == id and rows.has(longer.without(at))
    }
  }

  claim every row in rows {
    every at in 0..places { all.has(with_inserted(row, at, id)) }
  }

  if places > 0 { insertions_are_distinct(rows, id, places - 1) }
}

spec fn permutations(ids: [Id]) -> [List<Id>] {
  if ids.size == 0 {
    [[]]
  } else {
    insertions(permutations(ids[..ids.size - 1]), ids[ids.size - 1], ids.size)
  }
}

proof fn permutations_are_distinct(ids: [Id]) {
  require ids.all_distinct(id => id)

  spec all = permutations(ids)
  claim all.size == factorial(ids.size) and all.all_distinct(row => row)
  claim every row in all { is_permutation(row, ids) }

  if ids.size > 0 {
    (rest, last) = (ids[..ids.size - 1], ids[ids.size - 1])
    permutations_are_distinct(rest)

    insertions_are_distinct(permutations(rest), last, ids.size)
    prove every row in all {
      every at, id in row {
        if id == last and permutations(rest).has(row.without(at)) { is_permutation(row, ids) }
      }
    } by {
      one_is_taken_out(row, at, ids)
    }
  }
}

proof fn one_is_taken_out(row: [Id], at: Int, ids: [Id]) {
  require 0 <= at < row.size, ids.size > 0, row[at] == ids[ids.size - 1]
  claim is_permutation(row, ids) == is_permutation(row.without(at), ids[..ids.size - 1])
}

proof fn permutation_is_listed(ids: [Id], row: [Id]) {
  require ids.all_distinct(id => id), is_permutation(row, ids)
  decreases ids.size
  claim permutations(ids).has(row)

  if ids.size > 0 {
    (rest, last) = (ids[..ids.size - 1], ids[ids.size - 1])
    at = index_in(row, last)
    permutation_is_listed(rest, row.without(at))
    permutations_are_distinct(rest)

    insertions_are_distinct(permutations(rest), last, ids.size)
    prove with_inserted(row.without(at), at, last) == row
  }
}

// The orders that one group allows its parts.
spec fn Shape.rows_of(self, group: Id) -> [List<Id>] {
  opaque
  parts = @at(group).parts
  if @at(group).kind == :free {
    permutations(parts)
  } else if parts.size < 2 {
    [parts]
  } else {
    [parts, parts.reversed()]
  }
}

pub spec fn Shape.row_count(self, group: Id) -> Int {
  count = @at(group).parts.size
  if @at(group).kind == :free { factorial(count) } else if count < 2 { 1 } else { 2 }
}

proof fn rows_are_distinct(shape: Shape, group: Id) {
  require shape.is_tree(), shape.is_group(group)

  spec rows = shape.rows_of(group)
  claim rows.size == shape.row_count(group) and rows.all_distinct(row => row)
  claim every row in rows { shape.can_reorder(group, row) }

  parts = shape.at(group).parts
  permutations_are_distinct(parts)
}

proof fn row_is_listed(shape: Shape, group: Id, row: [Id]) {
  require shape.is_tree(), shape.can_reorder(group, row)
  claim shape.rows_of(group).has(row)

  permutation_is_listed(shape.at(group).parts, row)
}

// A variant gives a row to each group in a list.
spec data Variant { rows: List<List<Id>> }

// Each of the variants, followed by each of the rows.
spec fn extensions(variants: [Variant], rows: [List<Id>]) -> [Variant] {
  if rows.size == 0 { return [] }
  extensions(variants, rows[..rows.size - 1])
    + variants.map(variant => Variant { rows: variant.rows + [rows[rows.size - 1]] })
}

spec fn Variant.without_last(self) -> Variant {
  if @rows.size > 0 { Variant { rows: @rows[..@rows.size - 1] } } else { self }
}

proof fn extensions_are_distinct(variants: [Variant], rows: [List<Id>]) {
  require variants.all_distinct(variant => variant), rows.all_distinct(row => row)

  spec all = extensions(variants, rows)
  claim all.size == variants.size * rows.size and all.all_distinct(variant => variant)
  claim every longer in all {
    longer.rows.size > 0
      and variants.has(longer.without_last())
      and rows.has(longer.rows[longer.rows.size - 1])
  }

  claim every variant in variants {
    every row in rows { all.has(Variant { rows: variant.rows + [row] }) }
  }

  if rows.size > 0 {
    (rest, last) = (rows[..rows.size - 1], rows[rows.size - 1])
    extensions_are_distinct(variants, rest)
  }
}

spec fn Shape.variants(self, groups: [Id]) -> [Variant] {
  if groups.size == 0 { return [Variant { rows: [] }] }
  extensions(@variants(groups[..groups.size - 1]), @rows_of(groups[groups.size - 1]))
}

pub spec fn Shape.variant_count(self, groups: [Id]) -> Int {
  if groups.size == 0 {
    1
  } else {
    @variant_count(groups[..groups.size - 1]) * @row_count(groups[groups.size - 1])
  }
}

spec fn Shape.is_variant(self, groups: [Id], variant: Variant) -> Bool {
  variant.rows.size == groups.size
    and every i, group in groups { @can_reorder(group, variant.rows[i]) }
}

proof fn variants_are_distinct(shape: Shape, groups: [Id]) {
  require shape.is_tree(), every group in groups { shape.is_group(group) }

  spec all = shape.variants(groups)
  claim all.size == shape.variant_count(groups) and all.all_distinct(variant => variant)
  claim every variant in all { shape.is_variant(groups, variant) }

  if groups.size > 0 {
    (rest, last) = (groups[..groups.size - 1], groups[groups.size - 1])
    variants_are_distinct(shape, rest)
    rows_are_distinct(shape, last)
    extensions_are_distinct(shape.variants(rest), shape.rows_of(last))
  }
}

proof fn variant_is_listed(shape: Shape, groups: [Id], variant: Variant) {
  require shape.is_tree(), shape.is_variant(groups, variant)
  decreases groups.size
  claim shape.variants(groups).has(variant)

  if groups.size > 0 {
    (rest, last, row) =
      (groups[..groups.size - 1], groups[groups.size - 1], variant.rows[groups.size - 1])
    variant_is_listed(shape, rest, variant.without_last())
    variants_are_distinct(shape, rest)
    rows_are_distinct(shape, last)
    row_is_listed(shape, last, row)
    extensions_are_distinct(shape.variants(rest), shape.rows_of(last))
  }
}

// The tree once its first `count` groups have the variant's rows.
spec fn Shape.varied(self, groups: [Id], variant: Variant, count: Int) -> Shape {
  decreases count

  if not 0 < count <= min(groups.size, variant.rows.size) { return self }
  before = @varied(groups, variant, count - 1)
  if before.has_root() {
    before.reordered(groups[count - 1], variant.rows[count - 1])
  } else {
    before
  }
}

spec fn Shape.is_variation_of(self, before: Shape) -> Bool {
  @is_tree() and @has_nodes_of(before) and have_same_orders(before, self) and every node: Id {
    if before.at(node).is_live { @at(node).leaves == before.at(node).leaves }
  }
}

proof fn varied_has_rows(shape: Shape, groups: [Id], variant: Variant, count: Int) {
  require shape.is_tree(),
    shape.is_variant(groups, variant),
    groups.all_distinct(group => group),
    0 <= count <= groups.size

  spec after = shape.varied(groups, variant, count)

  decreases count

  claim after.is_variation_of(shape)
  claim every i, group in groups {
    after.at(group).parts == if i < count { variant.rows[i] } else { shape.at(group).parts }
  }

  if count > 0 {
    varied_has_rows(shape, groups, variant, count - 1)
    reordering_keeps_orders(
      shape.varied(groups, variant, count - 1),
      groups[count - 1],
      variant.rows[count - 1],
    )
  }
}

spec fn Shape.order_of(self, groups: [Id], variant: Variant) -> [Id] {
  after = @varied(groups, variant, groups.size)
  if after.has_root() { after.arrangement() } else { [] }
}

// A node starts where the first of its leaves is, so the arrangement settles that.
proof fn starts_no_earlier(a: Shape, b: Shape, node: Id) {
  require a.is_tree(),
    b.is_tree(),
    a.size == b.size,
    a.is_part(node),
    b.is_part(node),
    a.at(node).leaves == b.at(node).leaves,
    a.arrangement() == b.arrangement()
  claim b.start(node) <= a.start(node)

  arrangement_is_valid(a)
  arrangement_is_valid(b)
  is_in_range(a, a.upright(), node)
  leaf = a.arrangement()[a.start(node)]
  inside_is_held(a, a.upright(), node, leaf)
  held_is_inside(b, b.upright(), node, leaf)
}

proof fn arrangement_settles_rows(shape: Shape, a: Shape, b: Shape, group: Id) {
  require a.is_variation_of(shape),
    b.is_variation_of(shape),
    shape.is_group(group),
    a.arrangement() == b.arrangement()
  claim a.at(group).parts == b.at(group).parts

  (first, second) = (a.at(group).parts, b.at(group).parts)
  prove every part: Id { a.is_part_of(part, group) == b.is_part_of(part, group) }
  prove every part in second { a.start(part) == b.start(part) } by { starts_no_earlier(a, b, part) }

  parts_start_in_order(a, group)
  parts_start_in_order(b, group)
  same_members_sorted(first, second, (x, y) => a.start(x) < a.start(y))
}

proof fn parts_start_in_order(shape: Shape, group: Id) {
  require shape.is_tree(), shape.is_group(group)

  spec parts = shape.at(group).parts
  claim every j in 0..parts.size {
    every i in 0..j { shape.start(parts[i]) < shape.start(parts[j]) }
  }

  offsets_rise(shape, group)
}

proof fn variants_differ(shape: Shape, groups: [Id], a: Variant, b: Variant) {
  require shape.is_tree(),
    groups.all_distinct(group => group),
    shape.is_variant(groups, a),
    shape.is_variant(groups, b)
  require shape.order_of(groups, a) == shape.order_of(groups, b)
  claim a == b

  varied_has_rows(shape, groups, a, groups.size)
  varied_has_rows(shape, groups, b, groups.size)
  prove every i in 0..groups.size { a.rows[i] == b.rows[i] } by {
    arrangement_settles_rows(
      shape,
      shape.varied(groups, a, groups.size),
      shape.varied(groups, b, groups.size),
      groups[i],
    )
  }
}

proof fn rows_give_starts(shape: Shape, after: Shape, placing: Placing, order: [Id], node: Id) {
  require shape.is_tree(),
    after.is_variation_of(shape),
    shape.gives(placing, order),
    shape.at(node).is_live
  require every group: Id {
    if shape.is_group(group) { after.at(group).parts == shape.row_in(placing, group) }
  }

  decreases shape.height(node)
  claim after.start(node) == placing.at(node).start

  starts_add_up(after)
  if node != shape.size {
    group = shape.at(node).owner
    rows_give_starts(shape, after, placing, order, group)
    row_is_tiled(shape, placing, order, group, shape.row_in(placing, group))
  }
}

proof fn order_is_listed(shape: Shape, groups: [Id], placing: Placing, order: [Id]) {
  require shape.is_tree(), shape.lists_groups(groups), shape.gives(placing, order)
  claim shape.orders(groups).has(order)

  variant = Variant { rows: groups.map(group => shape.row_in(placing, group)) }
  prove every i, group in groups { shape.can_reorder(group, variant.rows[i]) } by {
    row_is_tiled(shape, placing, order, group, shape.row_in(placing, group))
  }

  variant_is_listed(shape, groups, variant)
  varied_has_rows(shape, groups, variant, groups.size)
  after = shape.varied(groups, variant, groups.size)

  arrangement_is_valid(after)
  prove every position, leaf in order { after.arrangement()[position] == leaf } by {
    rows_give_starts(shape, after, placing, order, leaf)
  }
}

spec fn Shape.orders(self, groups: [Id]) -> [List<Id>] {
  @variants(groups).map(variant => @order_of(groups, variant))
}

// The list has each valid order once, and nothing else.
pub spec fn Shape.has_orders(self, orders: [List<Id>]) -> Bool {
  orders.all_distinct(order => order)
    and (every order in orders { @admits(order) })
    and every order: List<Id> {
      if @admits(order) { orders.has(order) }
    }
}

pub spec fn Shape.has_count(self, count: Int) -> Bool {
  opaque
  any orders: Lists<Id> { @has_orders(orders.all) and orders.all.size == count }
}

pub proof fn variants_count_orders(shape: Shape, groups: [Id]) {
  require shape.is_tree(), shape.lists_groups(groups)
  claim shape.has_count(shape.variant_count(groups))

  (variants, orders) = (shape.variants(groups), Lists<Id> { all: shape.orders(groups) })
  variants_are_distinct(shape, groups)
  prove every j in 0..variants.size {
    every i in 0..j { orders.all[i] != orders.all[j] }
  } by {
    variants_differ(shape, groups, variants[i], variants[j])
  }

  prove every variant in variants { shape.admits(shape.order_of(groups, variant)) } by {
    varied_has_rows(shape, groups, variant, groups.size)
    arrangement_is_valid(shape.varied(groups, variant, groups.size))
  }

  prove every placing: Placing {
    every order: List<Id> {
      if shape.gives(placing, order) { orders.all.has(order) }
    }
  } by {
    order_is_listed(shape, groups, placing, order)
  }

  prove shape.has_orders(orders.all) and orders.all.size == shape.variant_count(groups)
}
