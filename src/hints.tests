import ./fixtures { product, solved }
import ./solver { Skill, Technique }

fn example(hidden: [Size]) -> Puzzle {
  solved(product, hidden, Skill { techniques: Technique.all, longest_shortlist: 1 })
}

fn one_line(text: Str) -> Text { prose.wrap(text, 1000).join("") }

test "each grade of hint gives away more" {
  puzzle = example([0, 4, 6, 10, 13])
  expect one_line(small_hint(puzzle)) == "Start with A × B2 = C, and think about last digits."
  expect one_line(bigger_hint(puzzle))
    == "Find B2 by last digits, then D2 by carries. The rest is arithmetic. To start you off, B2 is 6."
  expect worked_steps(puzzle).map(step => step.heading)
    == ["1. Last digits", "2. Carries", "3. Arithmetic", "4. Arithmetic", "5. Arithmetic"]
}

test "the small hint passes over plain arithmetic" {
  expect one_line(small_hint(example([4, 6, 10, 13])))
    == "Fill in what you can work out directly. Then look at A × B2 = C, and think about last digits."
}
