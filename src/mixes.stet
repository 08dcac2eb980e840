// How many questions a paper has at each level, and which numbers they get.
import ./levels { Level }

pub const max_questions = 60

pub type Share = Int where 0 <= it <= max_questions

pub data Mix { easy: Share, medium: Share, hard: Share }
  where 1 <= easy + medium + hard <= max_questions

pub Mix is Shown {
  fn text(self) -> Text { "{@easy},{@medium},{@hard}" }
}

pub Mix is FromText {
  misfit = "must be three whole numbers that total 1 to 60, such as 5,10,5"

  fn read(text: Str) -> Mix? {
    [some(easy), some(medium), some(hard)] = text.split(',').map(read_share) else return none
    if 1 <= easy + medium + hard <= max_questions { Mix { easy, medium, hard } } else { none }
  }
}

fn read_share(digits: Str) -> Share? { Share.of(try digits.parse_digits(10)) }

pub fn Mix.total(self) -> Int { @easy + @medium + @hard }

pub fn Mix.share(self, level: Level) -> Share {
  match level {
    :easy => @easy
    :medium => @medium
    :hard => @hard
  }
}

// How many questions come before a level's first.
pub fn Mix.before(self, level: Level) -> Int {
  match level {
    :easy => 0
    :medium => @easy
    :hard => @easy + @medium
  }
}

// Returns the level of the question with this number, counting from 1.
pub fn Mix.level_of(self, number: Int) -> Level {
  require 1 <= number <= @total()
  claim @before(result) < number <= @before(result) + @share(result)

  if number <= @easy { :easy } else if number <= @easy + @medium { :medium } else { :hard }
}
