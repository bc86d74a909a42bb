// Draws keys at random, for the tests that walk through the interface.
import random
import ../app
import ../forms
import ../typing { clear_field, ctrl_c, down, escape, left, right, up }

// Keys that mean something now, so that a short walk gets to pins, clashes and saves.
pub fn any_apt_keys(edit rng: random.Rng, mode: app.Mode) -> Text {
  choices: List<Text> = match mode {
    :browsing => [up, down, left, right, right, "\r", ctrl_c]
      + "kxwwppmoooeeazccdurssq".char_list().map(key => "{key}")
    :placing(_) => [up, down, left, right].map(arrow => arrow.repeat(1 + rng.below(5)))
      + [" ", " {left}{left}", "\r", "\r", "\r", escape, ctrl_c]
    :answering(form) if form.problem.is_empty() => [
      form.fields.map(field => clear_field + any_answer(edit rng, field)).join("\t") + "\r",
    ]
    :answering(_) => [escape]
    :quitting(_) => ["y", escape]
  }

  choices[rng.below(choices.size)]
}

fn any_answer(edit rng: random.Rng, field: forms.Field) -> Text {
  match field.question {
    :title => "Name {rng.below(9)}"
    :corner => "{rng.below(6)},{rng.below(4)}"
    :size => "{1 + rng.below(14)}x{1 + rng.below(10)}"
    :ratio => "{1 + rng.below(4)}:{1 + rng.below(4)}"
    :share => if rng.below(3) == 0 { "" } else { "{1 + rng.below(100)}x{1 + rng.below(100)}" }
  }
}
