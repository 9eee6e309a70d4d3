// Decides which groups move on which night, and which stay behind.
import time
import ./groups { Group }
import ./lines { Id }
import ./plans { Plans }
import ./waves { Wave, WaveSize }

pub data Rules { night: time.Date, wave_size: WaveSize, plans: Plans }

pub type Obstacle = not_all_active | obsolete_plans(List<Id>) | larger_than_wave

pub data Held { group: Group, obstacles: List<Obstacle> }

// The first wave is tonight's.
pub data Schedule { waves: List<Wave>, held: List<Held> }

// The lines that a move of this night has frozen or retired.
spec fn lines_gone(groups: [Group], night: time.Date) -> Int {
  groups.sum(group => group.lines.count(line => {
    line.state is :frozen | :retired and line.last_move() is some(move) and move.night == night
  }))
}

pub spec fn fits_tonight(wave: [Group], groups: [Group], rules: Rules) -> Bool {
  wave.sum(group => group.lines.size) <= max(rules.wave_size - lines_gone(groups, rules.night), 0)
}

pub fn make(groups: [Group], rules: Rules) -> Schedule {
  claim result.waves.size >= 1

  // Tonight's wave only has the places that earlier runs have left.
  claim result.waves[0].line_count <= max(rules.wave_size - places_taken(groups, rules.night), 0)
  claim fits_tonight(result.waves[0].groups, groups, rules)
  claim every wave in result.waves { wave.line_count <= rules.wave_size }

  // Only whole groups are in a wave, and none with a plan that can't be translated.
  claim every wave in result.waves {
    every group in wave.groups {
      groups.has(group) and every line in group.lines { rules.plans.new_by_old.has(line.plan) }
    }
  }

  // No group that's still in the old system is left out: it's in a wave, or else it's held.
  claim every group in groups {
    if group.lines.any(line => line.state is not :retired) {
      if obstacles(group, rules).is_empty() {
        any wave in result.waves { wave.groups.has(group) }
      } else {
        any held in result.held { held.group == group }
      }
    }
  }

  waiting = groups.filter(group => not has_moved(group))
  held = waiting.filter_map(group => {
    found = obstacles(group, rules)
    if found.is_empty() { none } else { Held { group, obstacles: found } }
  })

  var ready = waiting.filter(group => obstacles(group, rules).is_empty())
  ready.sort_by(group => place_in_queue(group, rules.night))
  room_tonight = max(rules.wave_size - places_taken(groups, rules.night), 0)
  Schedule { waves: waves.pack(ready, room_tonight, rules.wave_size), held }
}

fn has_moved(group: Group) -> Bool { group.lines.all(line => line.state is :retired) }

fn obstacles(group: Group, rules: Rules) -> List<Obstacle> {
  claim result.is_empty()
    == (group.lines.size <= rules.wave_size and every line in group.lines {
      line.state is :active and rules.plans.new_by_old.has(line.plan)
    })

  var found = List<Obstacle>()
  if not group.lines.all(line => line.state is :active) { found.push(:not_all_active) }
  obsolete = rules.plans.obsolete_among(group.lines)
  if not obsolete.is_empty() { found.push(:obsolete_plans(obsolete)) }
  if group.lines.size > rules.wave_size { found.push(:larger_than_wave) }
  found
}

// A group counts in full even if only some of it has left, since another run may be moving the
// rest.
fn places_taken(groups: [Group], night: time.Date) -> Int {
  claim result >= 0
  claim result >= lines_gone(groups, night)

  groups.sum(group => if is_leaving_on(group, night) { group.lines.size } else { 0 })
}

fn is_leaving_on(group: Group, night: time.Date) -> Bool {
  group.lines.any(line => line.state is not :active and line.last_move()?.night == night)
}

// Groups that were restored tonight keep their places, so that a second run has the same wave.
// Those restored on other nights go last, the longest ago first, so that one that always fails
// can't keep the others waiting. Otherwise the largest go first, which leaves the small ones to
// fill the gaps.
fn place_in_queue(group: Group, tonight: time.Date) -> (Int, Int, Int) {
  largest_first = -group.lines.size
  match group.lines.filter_map(line => line.last_move()?.night).max() {
    some(night) if night == tonight => (0, 0, largest_first)
    none => (1, 0, largest_first)
    some(night) => (2, night.day_number(), largest_first)
  }
}
