// The parts of a partner dance.

// The part that a dancer takes in a class.
pub type Part = lead | follow

// What a dancer signs up as. One who chose either is called flexible.
pub type Choice = lead | follow | either

pub table Part.other(self) -> Part {
  :lead   => :follow
  :follow => :lead
}

pub table Choice.allows(self, part: Part) -> Bool {
  :either | _       => true
  :lead   | :lead   => true
  :follow | :follow => true
  _       | _       => false
}

pub table Part.verb(self) -> Str {
  :lead   => "leading"
  :follow => "following"
}

// The button that switches a flexible dancer to this part.
pub table Part.switch_label(self) -> Str {
  :lead   => "Lead instead"
  :follow => "Follow instead"
}

pub table Choice.label(self) -> Str {
  :lead   => "Lead"
  :follow => "Follow"
  :either => "Either"
}

// What one dancer who made this choice is called.
pub table Choice.noun(self) -> Str {
  :lead   => "lead"
  :follow => "follow"
  :either => "flexible dancer"
}
