// The porches and the sync width of one axis: which totals they allow, and how they fill one.
import ./search { Span }
import ./timing { ActiveLength, Axis, AxisMaximums, AxisMinimums }

pub data Limits {
  minimums: AxisMinimums,
  of_chip: AxisMaximums? = none,
  of_board: AxisMaximums? = none,
}

// How far each length may go above its minimum. A porch with no maximum has none here either. A
// board's maximum may be below its chip's minimum, which makes this negative.
data Room { front_porch: Int?, sync: Int, back_porch: Int? }

fn Limits.room(self) -> Room {
  front_porch = lower(@of_chip?.front_porch, @of_board?.front_porch)
  sync = lower(@of_chip?.sync, @of_board?.sync) else @minimums.sync
  back_porch = lower(@of_chip?.back_porch, @of_board?.back_porch)
  Room {
    front_porch: front_porch.map(most => most - @minimums.front_porch),
    sync: sync - @minimums.sync,
    back_porch: back_porch.map(most => most - @minimums.back_porch),
  }
}

fn lower(one: Int?, other: Int?) -> Int? {
  if one is some(most) { at_most(most, other) } else { other }
}

fn at_most(length: Int, most: Int?) -> Int { min(length, most else length) }

// Returns the totals that can be filled, or none if no total can.
pub fn Limits.totals(self, active: ActiveLength) -> Span? {
  claim if result is some(span) { span.least <= 4 * 65_535 }
  claim every axis: Axis {
    if keeps_limits(axis, active, self) { result is some(span) and span.has(axis.total) }
  }

  room = @room()
  if (room.front_porch else 0) < 0 or room.sync < 0 or (room.back_porch else 0) < 0 { return none }

  least = active + @minimums.front_porch + @minimums.sync + @minimums.back_porch
  var most = lower(@of_chip?.total, @of_board?.total)
  if room.front_porch is some(front) and room.back_porch is some(back) {
    most = at_most(least + front + room.sync + back, most)
  }

  if (most else least) < least { none } else { Span { least, most } }
}

// Only the total affects the refresh, so any split of the spare length is as good as another. The
// porches take all that they can, which keeps the sync pulse as near as it can be to what the team
// specified.
pub fn Limits.fill(self, active: ActiveLength, total: Int) -> Axis {
  proved require @totals(active) is some(span) and span.has(total)
  claim result.total == total and keeps_limits(result, active, self)
  claim shares_spare_length(result, self)

  room = @room()
  spare = total - active - @minimums.front_porch - @minimums.sync - @minimums.back_porch
  back_share = at_most(spare - spare / 2, room.back_porch)
  front = at_most(spare - back_share, room.front_porch)
  back = at_most(spare - front, room.back_porch)
  Axis {
    active,
    front_porch: @minimums.front_porch + front,
    sync: @minimums.sync + (spare - front - back),
    back_porch: @minimums.back_porch + back,
    total,
  }
}

// ## The rules, in the spec's words

// A sync width with no maximum stays at its minimum.
pub spec fn keeps_limits(axis: Axis, active: Int, limits: Limits) -> Bool {
  keeps_minimums(axis, active, limits.minimums)
    and keeps_maximums(axis, limits.of_chip)
    and keeps_maximums(axis, limits.of_board)
    and (if limits.of_chip?.sync is none and limits.of_board?.sync is none {
      axis.sync == limits.minimums.sync
    })
}

spec fn keeps_minimums(axis: Axis, active: Int, minimums: AxisMinimums) -> Bool {
  axis.active == active
    and axis.front_porch >= minimums.front_porch
    and axis.sync >= minimums.sync
    and axis.back_porch >= minimums.back_porch
    and axis.total == axis.active + axis.front_porch + axis.sync + axis.back_porch
}

pub spec fn keeps_maximums(axis: Axis, maximums: AxisMaximums?) -> Bool {
  is_at_most(axis.front_porch, maximums?.front_porch)
    and is_at_most(axis.sync, maximums?.sync)
    and is_at_most(axis.back_porch, maximums?.back_porch)
    and is_at_most(axis.total, maximums?.total)
}

spec fn is_at_most(length: Int, maximum: Int?) -> Bool {
  if maximum is some(most) { length <= most }
}

// The porches are equally far above their minimums, or the back porch has one more, unless the one
// that's behind is full. The sync width is its minimum, unless both are full.
pub spec fn shares_spare_length(axis: Axis, limits: Limits) -> Bool {
  (chip, board) = (limits.of_chip, limits.of_board)
  is_front_full = chip?.front_porch == axis.front_porch or board?.front_porch == axis.front_porch
  is_back_full = chip?.back_porch == axis.back_porch or board?.back_porch == axis.back_porch
  front_spare = axis.front_porch - limits.minimums.front_porch
  back_spare = axis.back_porch - limits.minimums.back_porch
  (front_spare <= back_spare or is_back_full)
    and (back_spare <= front_spare + 1 or is_front_full)
    and (axis.sync == limits.minimums.sync or (is_front_full and is_back_full))
}
