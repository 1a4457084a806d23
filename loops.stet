// Finds loops of envy. Here a division is only a table of worths, where `worths[holder][viewer]` is
// what the holder's bundle is worth to the viewer. So a row moves along with its bundle.

must only panic explicitly

pub spec fn is_square(worths: [List<i128>]) -> Bool {
  every row in worths { row.size == worths.size }
}

pub spec fn envies(worths: [List<i128>], viewer: Int, holder: Int) -> Bool {
  0 <= viewer < worths.size
    and 0 <= holder < worths.size
    and viewer < worths[holder].size
    and viewer < worths[viewer].size
    and worths[holder][viewer] > worths[viewer][viewer]
}

pub spec fn is_unenvied(worths: [List<i128>], holder: Int) -> Bool {
  every viewer in 0..worths.size { not envies(worths, viewer, holder) }
}

// Each recipient on the path envies the one before.
spec fn is_envy_path(worths: [List<i128>], path: [Size]) -> Bool {
  (every member in path { member < worths.size })
    and every at in 1..path.size { envies(worths, path[at], path[at - 1]) }
}

// The same, and the first envies the last.
pub spec fn is_loop(worths: [List<i128>], circle: [Size]) -> Bool {
  circle.size > 0
    and is_envy_path(worths, circle)
    and envies(worths, circle[0], circle[circle.size - 1])
}

pub spec fn has_no_loop(worths: [List<i128>]) -> Bool {
  every circle: List<Size> { not is_loop(worths, circle) }
}

// Envy forms no loop, and so there's someone to give the next item to.
pub spec fn is_untangled(worths: [List<i128>]) -> Bool {
  has_no_loop(worths)
    and (worths.size == 0 or any holder in 0..worths.size { is_unenvied(worths, holder) })
}

pub fn is_envied(worths: [List<i128>], holder: Size) -> Bool {
  proved require is_square(worths) and holder < worths.size
  claim result == not is_unenvied(worths, holder)

  for viewer, worth in worths[holder] {
    if worth > worths[viewer][viewer] { return true }
  }

  false
}

// Returns recipients of whom each envies the one before, and the first the last, if there are any.
//
// It walks from a recipient to someone who envies them, and on, until it meets its own path. At a
// dead end, that recipient can't be in a loop, and is cleared so that no later walk goes there.
pub fn find_loop(worths: [List<i128>]) -> List<Size>? {
  proved require is_square(worths)
  claim if result is some(circle) {
    is_loop(worths, circle) and circle.all_distinct(member => member)
  } else {
    is_untangled(worths)
  }

  claim terminates

  var is_cleared = List.filled(worths.size, false)
  for start in 0..worths.size {
    // So once everyone has been cleared, there's no loop.
    invariant is_rightly_cleared(worths, is_cleared)

    if is_cleared[start] { continue }
    var path: List<Size> = [start]
    while path.last() is some(holder) {
      invariant is_rightly_cleared(worths, is_cleared)
      invariant every earlier in 0..start { is_cleared[earlier] }
      invariant if path.is_empty() { is_cleared[start] } else { path[0] == start }
      invariant is_envy_path(worths, path) and path.all_distinct(member => member)
      invariant every member in path { not is_cleared[member] }
      decreases (is_cleared.count(cleared => not cleared), worths.size - path.size)

      if find_envier(worths, holder, is_cleared) is some(envier) {
        if path.find(envier) is some(at) { return copy path[at..] }
        path.push(envier)
        proof pigeonhole_in_range(path, member => member, 0, worths.size)
      } else {
        is_cleared[holder] = true
        _ = path.pop()
      }
    }
  }

  none
}

// Returns the first recipient who envies the holder and hasn't been cleared.
fn find_envier(worths: [List<i128>], holder: Size, is_cleared: [Bool]) -> Size? {
  proved require is_square(worths) and holder < worths.size and is_cleared.size == worths.size
  claim if result is some(envier) {
    envies(worths, envier, holder) and not is_cleared[envier]
  } else {
    every viewer in 0..worths.size { is_cleared[viewer] or not envies(worths, viewer, holder) }
  }

  for viewer, worth in worths[holder] {
    if not is_cleared[viewer] and worth > worths[viewer][viewer] { return viewer }
  }

  none
}

// Nobody who has been cleared is in a loop, and the first of them was envied by nobody at all.
spec fn is_rightly_cleared(worths: [List<i128>], is_cleared: [Bool]) -> Bool {
  is_cleared.size == worths.size
    and (every circle: List<Size> {
      if is_loop(worths, circle) {
        every member in circle { not is_cleared[member] }
      }
    })
    and ((every holder in 0..worths.size { not is_cleared[holder] })
      or any holder in 0..worths.size { is_unenvied(worths, holder) })
}
