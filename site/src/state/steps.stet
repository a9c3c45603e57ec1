// How far the interview has got.
import ../rules/day { Round }

pub table Step | label: Str         | prompt: Str {
  forecast     | "Forecast"         | "Back to the forecast"
  crew         | "Crew"             | "On to the crew"
  site         | "Water and breaks" | "On to water and breaks"
  answer       | "Answer"           | "See the answer"
}

pub table step_for(round: Round) -> Step {
  :forecast => :forecast
  :crew     => :crew
  :site     => :site
}

pub var current = Step.forecast

pub fn select(step: Step) { @current = step }

// The button that was pressed is about to go, so the focus moves to the top of the questions.
pub fn go_to(step: Step) {
  @current = step
  Window.focus("questions")
  Window.scroll_into_view("steps")
}
