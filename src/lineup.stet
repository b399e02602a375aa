// Who is on the field, and what the league's two instructions do to that.

pub type Child = Size     // An index into the squad.
pub type Position = Size  // An index into a lineup.

// The child in each position.
pub type Lineup = List<Child> where has_no_repeats(it)

pub fn has_no_repeats(children: [Child]) -> Bool {
  every i in 0..children.size {
    every j in 0..i { children[i] != children[j] }
  }
}

pub type Instruction = replace(leaving: Child, entering: Child) | swap(Position, Position)

pub spec fn Instruction.sends_off(self, child: Child) -> Bool {
  self is :replace(leaving, _) and leaving == child
}

pub spec fn Instruction.brings_on(self, child: Child) -> Bool {
  self is :replace(_, entering) and entering == child
}

// The field after one instruction, or none if a referee couldn't carry it out.
pub spec fn followed(field: [Child], instruction: Instruction) -> [Child]? {
  match instruction {
    :replace(leaving, entering) => {
      if field.has(entering) { return none }
      field.with_item_at(try field.find(leaving), entering)
    }
    :swap(a, b) => {
      if a == b or a >= field.size or b >= field.size { return none }
      field.with_item_at(a, field[b]).with_item_at(b, field[a])
    }
  }
}

// The field after all the instructions, or none if one of them couldn't be carried out.
pub spec fn replayed(field: [Child], instructions: [Instruction]) -> [Child]? {
  last = instructions.last() else return field
  followed(try replayed(field, instructions[..instructions.size - 1]), last)
}
