// Moving a leaf by sliding it through its own group, then that group through the next one out, and
// so on. That disturbs the other leaves least, and takes logarithmic time for each level.

part of tree

// Where a slide leaves a part in its group. `index` only matters in a free group.
type Stop { part: Id, index: Size, offset: Size }

// Returns false, and changes nothing, if the slide would pass over the position or fall short.
fn Tree.slide(edit self, leaf: Id, position: Int) -> Bool {
  proved require @is_valid(), leaf < @size
  claim @is_rearranged(old self)
  claim if result { @shape.start(leaf) == position } else { identical(self, old self) }
  claim if result { @shape.is_nearest_to(old @shape, leaf) }

  levels = @levels(leaf)
  proof levels_add_up(@shape, levels, leaf)
  distance = position - levels.sum(level => level.before)
  stops = @stops(levels, distance) else return false
  proof levels_rise(@shape, levels, leaf)
  prove stops.all_distinct(stop => (old @shape).at(stop.part).owner)
  for done, stop in stops {
    invariant @is_rearranged(old self) and @shape.has_nodes_of(old @shape)
    invariant every i, other in stops {
      if i < done { @shape.offset(other.part) == other.offset } else { can_stop(@shape, other) }
    }

    invariant only_passes(old @shape, @shape, stops, done)

    spec before = @shape
    @go_to(stop)
    proof passing_goes_on(old @shape, before, @shape, stops, done)
  }

  proof stops_add_up(old @shape, @shape, levels, stops, leaf)
  proof slide_is_nearest(old @shape, @shape, levels, stops, leaf, distance, levels.size)
  true
}

// Returns a stop for each level, such that they go just this far between them.
fn Tree.stops(self, levels: [Level], distance: Int) -> List<Stop>? {
  proved require @is_valid(), every level in levels { is_level(@shape, level) }
  claim if result is some(stops) {
    are_stops(@shape, levels, stops)
      and is_sliding(@shape, levels, stops, distance)
      and stops.sum(stop => stop.offset) == levels.sum(level => level.before) + distance
  }

  var stops = List<Stop>(), rest = distance
  for done, level in levels {
    invariant stops.sum(stop => stop.offset) + rest
      == levels[..done].sum(level => level.before) + distance
    invariant stops.size == done
      and is_sliding(@shape, levels, stops, distance)
      and is_toward(rest, distance)
    invariant rest == 0 or are_far(@shape, levels, stops, distance, done)

    stop = try @stop_toward(level, rest)
    rest -= stop.offset - level.before
    stops.push(stop)
  }

  if rest == 0 { stops } else { none }
}

// Takes a part the whole distance, or else to the end of its group. Returns none if it can't stop
// there.
fn Tree.stop_toward(self, level: Level, distance: Int) -> Stop? {
  proved require @is_valid(), is_level(@shape, level)
  claim if result is some(stop) { stop.part == level.part and can_stop(@shape, stop) }
  claim if result is some(stop) {
    is_toward(stop.offset - level.before, distance)
      and (stop.offset == level.before + distance
        or stop.offset == far_offset(@shape, level, distance))
  }

  Level { group, part, before, after } = level
  if @group(group).kind == :reversible {
    step = after - before
    if step.sign() != distance.sign() { return Stop { part, index: 0, offset: before } }
    if step.abs() > distance.abs() { return none }
    return Stop { part, index: 0, offset: after }
  }

  // It takes the index of the part that now has the leading edge of its new place.
  offset = Size((before + distance).clamp(0, before + after))
  is_forward = offset > before
  (other, within) =
    @part_at(group, if is_forward { offset + @rows.weight(part) - 1 } else { offset })
  if within != if is_forward { @rows.weight(other) - 1 } else { 0 } { return none }
  proof passing_reaches(@shape, part, other)
  Stop { part, index: @place(other).index, offset }
}

fn Tree.go_to(edit self, stop: Stop) {
  proved require @is_valid(), can_stop(@shape, stop)
  claim @is_rearranged(old self) and @shape.has_nodes_of(old @shape)
  claim @shape.is_change_of(old @shape, (old @shape).at(stop.part).owner)
  claim @shape.offset(stop.part) == stop.offset
  claim every part: Id {
    if (old @shape).is_part(part) and @shape.offset(part) != (old @shape).offset(part) {
      is_passed(old @shape, stop, part)
    }
  }

  place = @place(stop.part)
  if place.offset == stop.offset { return }
  match @group(place.owner).kind {
    :free => @shift(place.owner, place.index, stop.index)
    :reversible => @flip(place.owner)
  }

  proof stop_is_reached(old @shape, @shape, stop)
  prove every part: Id {
    if (old @shape).is_part(part) and not is_passed(old @shape, stop, part) {
      @shape.offset(part) == (old @shape).offset(part)
    }
  } by {
    unpassed_stays(old @shape, @shape, stop, part)
  }
}
