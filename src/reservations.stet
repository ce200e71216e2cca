// The reservation table for one leg, which has a bit for each offset in each lane at each tick. The
// bit is set while there's room for a carriage there.
import cpu/simd512
import ./cells { Cells }
import ./path { Leg, Path, Step, max_leg_ticks, never_meet }
import ./track {
  Lane, Pose, are_apart, carriage_lanes, last_lane, max_horses, max_offset, min_offset,
  window_cells,
}

// Some offsets for each lane, which is in the slot after its number. The slots on either side of
// the track are always empty, so that every lane has two neighbors.
pub const slots = 16
pub type Floor = [Cells; slots]
pub type Space = [Floor; max_leg_ticks]

pub inline fn slot(lane: Int) -> Int { lane + 1 }

const empty_floor = floor_of(0, last_lane, cells.span(min_offset, max_offset))

// The lanes and the offsets that a carriage rules out for the others.
const lanes_near: List<Floor> = List.filled_by(last_lane + 1, lane => {
  floor_of(lane - carriage_lanes + 1, lane + carriage_lanes - 1, u64.max_value())
})

const offsets_near = cells.neighborhoods(track.reserved_cells - 1)

fn floor_of(first: Int, last: Int, offsets: Cells) -> Floor {
  var floor = [u64(0); slots]
  for lane in max(first, 0)..=min(last, last_lane) { floor[slot(lane)] = offsets }
  floor
}

type Count = Int where 0 <= it <= max_horses

pub type Table {
  floors: Box<Space>,
  // The first `count` are the paths that have been reserved, in order.
  pub readonly paths: [Path; max_horses] = [Path.parked(0, min_offset); max_horses],
  pub readonly count: Count = 0,
  // How many of them `floors` allows for, or none if it's left over from another try.
  pub readonly marked: Count? = none,
  pub readonly last_step: Step = max_leg_ticks - 1,
}
  // No two carriages ever reserve the same space at the same tick.
  claim every later in 0..@count {
    every earlier in 0..later { never_meet(@paths[later], @paths[earlier]) }
  }
  claim if @marked is some(count) {
    count <= @count
      and every step in 0..@last_step + 1 { shows_room(@floors.value[step], @paths, count, step) }
  }

// A bit is set just if it's a pose on the track that's apart from the first `count` paths.
pub spec fn shows_room(floor: Floor, paths: [Path; max_horses], count: Count, step: Step) -> Bool {
  opaque

  every lane in -1..slots - 1 {
    every offset in 0..window_cells {
      cells.has(floor[lane + 1], offset)
        == (0 <= lane <= last_lane
          and min_offset <= offset
          and every at in 0..count { are_apart(Pose { lane, offset }, paths[at].pose(step)) })
    }
  }
}

pub fn Table.new() -> Table { Table { floors: Box.of([[u64(0); slots]; max_leg_ticks]) } }

// Frees all of the space, for a try at this leg.
pub fn Table.clear(edit self, leg: Leg) {
  claim @count == 0 and @last_step == leg.last_step()

  (@count, @marked, @last_step) = (0, none, leg.last_step())
}

// Reserves all of a path, or returns false and changes nothing if any of it is taken.
pub simd fn Table.reserve(edit self, path: Path) -> Bool {
  require @count < max_horses
  claim result == every at in 0..old @count { never_meet(path, (old @paths)[at]) }
  claim if result {
    @count == old @count + 1 and @paths[..@count] == (old @paths)[..old @count] + [path]
  } else {
    identical(self, old self)
  }

  for earlier in 0..@count {
    if not path.avoids(@paths[earlier]) { return false }
  }

  @paths[@count] = path
  @count += 1
  true
}

// Brings the bits up to date. Reserving doesn't, since many paths are reserved with no need to look
// at them.
pub simd fn Table.mark(edit self) {
  claim @marked == @count
  claim @paths == old @paths and @count == old @count and @last_step == old @last_step

  simd512.enable()
  if @count == 0 { @floors.value[..@last_step + 1].fill(empty_floor) }
  for at in (@marked else 0)..@count {
    invariant if at > 0 {
      every step in 0..@last_step + 1 { shows_room(@floors.value[step], @paths, at, step) }
    }

    path = @paths[at]
    prove every floor: Floor {
      every step in 0..@last_step + 1 {
        if shows_room(floor, @paths, at, step) {
          shows_room(without(floor, path, step), @paths, at + 1, step)
        }
      }
    }

    if at == 0 {
      for step in 0..@last_step + 1 { @floors.value[step] = without(empty_floor, path, step) }
    } else {
      for step in 0..@last_step + 1 {
        @floors.value[step] = without(@floors.value[step], path, step)
      }
    }
  }

  @marked = @count
}

// The space that's free at each step.
pub fn Table.free_space(self) -> read Space {
  proved require @marked == @count
  claim every step in 0..@last_step + 1 { shows_room(result[step], @paths, @count, step) }

  @floors.value
}

inline fn without(floor: Floor, path: Path, step: Step) -> Floor {
  // It takes away just the poses that would share space with the path's.
  claim every lane: Lane {
    every offset in min_offset..max_offset + 1 {
      cells.has(result[slot(lane)], offset)
        == (cells.has(floor[slot(lane)], offset)
          and are_apart(Pose { lane, offset }, path.pose(step)))
    }
  }

  claim every k in 0..slots {
    every bit in 0..window_cells {
      if cells.has(result[k], bit) { cells.has(floor[k], bit) }
    }
  }

  lanes = lanes_near[path.lanes[step]]
  offsets = offsets_near[path.offsets[step]]
  var left = floor
  for k in 0..slots { left[k] &= ~(lanes[k] & offsets) }
  left
}
