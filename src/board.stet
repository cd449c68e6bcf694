// The station names that have been given a place on the map.

import ./lettering { Align, Block }
import ./page { Box }

pub data Label { name: Text, block: Block, align: Align, box: Box }

pub type Board { pub readonly labels: List<Label> = [] }
  // No two names overlap or even touch, and no two are the same.
  claim every later in 0..@labels.size {
    every earlier in 0..later { are_distinct(@labels[earlier], @labels[later]) }
  }

spec fn are_distinct(one: Label, other: Label) -> Bool {
  one.name != other.name
    and (max(one.box.left, other.box.left) > min(one.box.right, other.box.right)
      or max(one.box.top, other.box.top) > min(one.box.bottom, other.box.bottom))
}

pub fn Board.new() -> Board { Board {} }

pub fn Board.has_name(self, name: Str) -> Bool { @labels.any(label => label.name == name) }

// Adds the label unless it clashes with one that's there.
pub fn Board.try_add(edit self, label: Label) -> Bool {
  claim @labels == if result { old @labels + [label] } else { old @labels }

  if @labels.any(other => other.box.is_near(label.box)) or @has_name(label.name) { return false }
  @labels.push(label)
  true
}
