// What the page says when there's no lead.
import ../rules/study { least_members, most_members }

// A selection of up to this many genes seldom gives a lead, wherever its boxes are.
const most_of_a_few = 29

// If all of a list is selected, widening a box can't help, whether or not there are any.
type SelectedBy = nothing | boxes | whole_list | part_of_list

type Amount = zero | few | many

// `listed` is how many genes the list gives, if there's a list.
pub data Situation { tests: Size, active: Size, selected: Size, listed: Size?, has_boxes: Bool }

pub fn Situation.advice(self) -> Text {
  // Which functions are tested doesn't depend on the selection, so no other one could help.
  if @tests == 0 {
    return "Nothing was tested, since no function has {least_members} to {most_members} active genes. "
      + "Following a function still gives its counts."
  }

  advice_for(@selected_by(), amount_of(@selected), @selected == @active)
}

fn Situation.selected_by(self) -> SelectedBy {
  match @listed {
    some(listed) => if listed == @selected { :whole_list } else { :part_of_list }
    none => if @has_boxes { :boxes } else { :nothing }
  }
}

fn amount_of(genes: Size) -> Amount {
  if genes == 0 { :zero } else if genes <= most_of_a_few { :few } else { :many }
}

// No two rows overlap, so their order doesn't matter.
table advice_for(selected_by: SelectedBy, amount: Amount, is_every_gene: Bool) -> Str {
  :nothing                | _             | _     => "With no boxes, every active gene is selected, so nothing can stand out. Draw a box on the chart."
  :boxes                  | :zero         | _     => "No curve passes through every box. Widen one, or remove one."
  :part_of_list           | :zero         | _     => "No listed gene's curve passes through every box. Widen one, or remove one."
  :boxes or :part_of_list | :few          | _     => "So few genes seldom give a lead. Widen a box, or remove one."
  :boxes or :part_of_list | :many         | _     => "Nothing here is more common than chance could explain. Try a box away from the flat middle."
  :whole_list             | _             | true  => "The list has every active gene, so nothing can stand out. Try a shorter list."
  :whole_list             | :zero or :few | false => "So few genes seldom give a lead. Try a longer list."
  :whole_list             | :many         | false => "Nothing in this list is more common than chance could explain."
}

test "in a small experiment, a list of every gene is told so, and boxes that select them all aren't" {
  all = Situation { tests: 5, active: 21, selected: 21, listed: none, has_boxes: true }
  expect all.advice().starts_with("So few genes seldom give a lead. Widen a box")
  expect Situation { ..all, listed: 21 }.advice().starts_with("The list has every active gene")
  expect Situation { ..all, has_boxes: false }.advice().starts_with("With no boxes")
  expect Situation { ..all, tests: 0, listed: 21 }.advice().starts_with("Nothing was tested")
}

test "when boxes leave many genes of a list, the advice is about the boxes" {
  narrowed = Situation { tests: 5, active: 100, selected: 30, listed: 31, has_boxes: true }
  expect narrowed.advice().ends_with("Try a box away from the flat middle.")
}
