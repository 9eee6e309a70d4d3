// Fits whole groups into waves of limited size.
import ./groups { Group }

pub type WaveSize = Int where it >= 1

pub type Wave {
  pub readonly capacity: Int,
  pub readonly groups: List<Group> = [],
  pub readonly line_count: Int = 0,
}
  claim @line_count == @groups.sum(group => group.lines.size)
  claim 0 <= @line_count <= @capacity

fn Wave.has_room_for(self, group: Group) -> Bool { group.lines.size <= @capacity - @line_count }

fn Wave.add(edit self, take group: Group) {
  require @has_room_for(group)

  @line_count += group.lines.size
  @groups.push(group)
}

// Puts each group, in turn, in the earliest wave that has room. The first wave is tonight's, which
// an earlier run may have partly used, so it has a capacity of its own and may stay empty.
pub fn pack(groups: [Group], room_tonight: Int, wave_size: WaveSize) -> List<Wave> {
  require 0 <= room_tonight <= wave_size
  require groups.all(group => group.lines.size <= wave_size)
  claim result.size >= 1 and result[0].capacity == room_tonight
  claim every wave in result { wave.capacity <= wave_size }

  // The waves hold the given groups, and nothing else.
  claim every group in groups {
    any wave in result { wave.groups.has(group) }
  }

  claim every wave in result {
    every group in wave.groups { groups.has(group) }
  }

  claim result.sum(wave => wave.groups.size) == groups.size

  var waves: List<Wave> = [Wave { capacity: room_tonight }]

  // Waves only fill up, so the search for each size of group resumes where the last one ended.
  var resume_at = Map<Size, Size>()
  for group in groups {
    var at = resume_at.get(group.lines.size) else 0
    while at < waves.size and not waves[at].has_room_for(group) { at += 1 }
    if at == waves.size { waves.push(Wave { capacity: wave_size }) }
    waves[at].add(group)
    resume_at[group.lines.size] = at
  }

  waves
}
