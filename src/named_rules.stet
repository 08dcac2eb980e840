// The rules that a tutor may name, in place of those that a level would choose.
import cli
import ./rules { Pattern }

// The patterns that a question may give to its shape or its shading.
pub table BasicPattern | pattern: Pattern {
  same                 | :same
  one_of_each          | :one_of_each
  increase             | :increase
  decrease             | :decrease
}

// These are options of the command, and their comments are its help.
pub data NamedRules {
  shape: BasicPattern? = none,    // the shape's rule, in place of the level's
  count: Pattern? = none,         // the rule for the count or the places, in place of the level's
  shading: BasicPattern? = none,  // the shading's rule, in place of the level's
}

pub NamedRules is cli.Cli {
  shape as "--shape", count as "--count", shading as "--shading"
}

// This goes into the seed of a set's or a paper's random streams. It must never change, or they
// would get new questions.
pub fn NamedRules.stream_text(self) -> Text {
  "{@shape?.name else "-"} {@count?.name else "-"} {@shading?.name else "-"}"
}

expect NamedRules {}.stream_text() == "- - -"

expect NamedRules { shape: :one_of_each, count: :sum, shading: :same }.stream_text()
  == "one_of_each sum same"
