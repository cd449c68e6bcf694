// The stations whose names have been given a place on the map.

import ./grid { Point }
import ./names
import ./page
import ./station { Station }

// `looks` has each station's name as it reads, which is slow to work out.
pub type Board { pub readonly stations: List<Station> = [], looks: List<Text> = [] }
  claim @looks.size == @stations.size
  claim every index, named in @stations { @looks[index] == names.look(named.name) }
  // No two names overlap or even touch, and no two read the same.
  claim every later in 0..@stations.size {
    every earlier in 0..later { are_distinct(@stations[earlier], @stations[later]) }
  }

spec fn are_distinct(one: Station, other: Station) -> Bool {
  names.look(one.name) != names.look(other.name)
    and (max(one.box.left, other.box.left) > min(one.box.right, other.box.right)
      or max(one.box.top, other.box.top) > min(one.box.bottom, other.box.bottom))
}

pub fn Board.new() -> Board { Board {} }

pub fn Board.has_name(self, name: Str) -> Bool { @looks.has(names.look(name)) }

pub fn Board.name_at(self, at: Point) -> Text? {
  (try @stations.first_where(other => other.at == at)).name
}

// No name is near one that's wholly above this.
pub spec fn skyline(board: Board) -> Int {
  claim every other in board.stations { result <= other.box.top - page.cell }

  (board.stations.map(other => other.box.top).min() else 0) - page.cell
}

// Adds the station unless its name clashes with one that's there.
pub fn Board.try_add(edit self, added: Station) -> Bool {
  claim @stations == if result { old @stations + [added] } else { old @stations }
  claim if added.box.bottom < skyline(old self) and not (old self).has_name(added.name) { result }

  if @stations.any(other => other.box.is_near(added.box)) or @has_name(added.name) { return false }
  @stations.push(added)
  @looks.push(names.look(added.name))
  true
}
