// Hands out the shop's hours, which are counted on from this morning with the nights left out.
import ../share/hours { Hours }

pub data Stretch { from: Hours, to: Hours } where 0 <= from <= to

pub spec fn Stretch.has(self, hour: Hours) -> Bool { @from <= hour < @to }

// A job that has used up its estimate isn't done yet, so it still needs the shop to be open.
pub const least_work: Hours = 0.01

// Whether this has any of the hours that work of this length would need, if it began at `from`.
pub spec fn Stretch.is_in_way(self, from: Hours, hours: Hours) -> Bool {
  max(@from, from) < min(@to, from + max(hours, least_work))
}

pub spec fn has_room(taken: [Stretch], from: Hours, hours: Hours) -> Bool {
  every other in taken { not other.is_in_way(from, hours) }
}

// It's the first stretch of this length that's free, from `earliest` on.
pub spec fn Stretch.is_first_fit(self, taken: [Stretch], earliest: Hours, hours: Hours) -> Bool {
  @to == @from + hours
    and @from >= earliest
    and has_room(taken, @from, hours)
    and every sooner: Hours {
      if earliest <= sooner < @from { not has_room(taken, sooner, hours) }
    }
}

// The hours that are taken, in order. A stretch is joined to one that it follows at once, so the
// list only grows with the waits.
pub type Diary { pub readonly taken: List<Stretch> = [] }
  claim every stretch in @taken { stretch.from < stretch.to }
  claim every later in 0..@taken.size {
    every earlier in 0..later { @taken[earlier].to <= @taken[later].from }
  }

pub fn Diary.new() -> Diary { Diary {} }

pub fn Diary.book(edit self, earliest: Hours, hours: Hours) -> Stretch {
  require earliest >= 0 and hours >= 0
  claim result.is_first_fit(old @taken, earliest, hours)
  claim every from: Hours, length: Hours {
    has_room(@taken, from, length)
      == (has_room(old @taken, from, length) and not result.is_in_way(from, length))
  }

  var from = earliest, passed = 0
  while passed < @taken.size and @taken[passed].from < from + max(hours, least_work) {
    from = max(from, @taken[passed].to)
    passed += 1
  }

  stretch = Stretch { from, to: from + hours }
  if passed > 0 and @taken[passed - 1].to == from {
    @taken[passed - 1].to = stretch.to
  } else if hours > 0 {
    @taken.insert(passed, stretch)
  }

  stretch
}
