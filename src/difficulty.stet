// What each level of difficulty means.
import ./solver { Skill }
import ./sums { Operation }

pub type Difficulty = easy | medium | hard

pub fn Difficulty.skill(self) -> Skill {
  match self {
    :easy => Skill { techniques: [:arithmetic, :last_digits], longest_shortlist: 1 }
    :medium => Skill { techniques: solver.Technique.all, longest_shortlist: 1 }
    :hard => Skill { techniques: solver.Technique.all, longest_shortlist: 4 }
  }
}

// Returns the skill of a reader who should get stuck at this level.
pub fn Difficulty.lesser_skill(self) -> Skill {
  match self {
    :easy => Skill { techniques: [:arithmetic], longest_shortlist: 1 }
    :medium => Difficulty.easy.skill()
    :hard => Difficulty.medium.skill()
  }
}

// How many digits a sum's numbers have. Each partial product is the base (the top number or the
// divisor) times one factor (a digit of the multiplier or the quotient).
pub data Shape { operation: Operation, base_digits: Size, factors: Size }

table sizes(difficulty: Difficulty, operation: Operation) -> List<(Size, Size)> {
  :easy   | :multiplication => [(2, 2), (3, 2)]
  :medium | :multiplication => [(3, 2), (4, 2), (3, 3)]
  :hard   | :multiplication => [(3, 3), (4, 3)]
  :easy   | :division       => [(2, 2)]
  :medium | :division       => [(2, 2), (3, 2), (2, 3)]
  :hard   | :division       => [(2, 3), (3, 3)]
}

// The first shape is the narrowest and the shortest.
pub fn Difficulty.shapes(self, operation: Operation) -> List<Shape> {
  sizes(self, operation).map(((base_digits, factors)) => Shape { operation, base_digits, factors })
}
