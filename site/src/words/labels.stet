// The short names that the page gives to steps and verdicts.
import ../rules/analysis { Finding }
import ../rules/blame/blame { Verdict }
import ../rules/blame/estimates { Assessment }
import ../rules/plan { Plan, Role }
import ../rules/titles { short_title }
import ./amounts { times }

pub fn step_label(finding: Finding) -> Text {
  "Step {finding.at + 1}: {short_title(finding.step.title)}"
}

pub fn role_label(role: Role) -> Text? {
  match role {
    :input => none
    :init_plan(name) | :sub_plan(name) => name.cut_text(" (").0
    :cte(name) => "CTE {name}"
  }
}

// Which of "InitPlan" and "CTE" are among these steps.
pub fn subquery_kinds(plan: Plan, steps: [Size]) -> List<Text> {
  var kinds = List<Text>()
  if steps.any(at => plan.steps[at].role is :init_plan(_)) { kinds.push("InitPlan") }
  if steps.any(at => plan.steps[at].role is :cte(_)) { kinds.push("CTE") }
  kinds
}

// Says which of a step's children aren't in the time that's shown for them, if any aren't.
pub fn children_label(plan: Plan, at: Size) -> Text? {
  kinds = subquery_kinds(plan, plan.children[at])
  if kinds.is_empty() { none } else { "apart from {kinds.map(kind => "{kind}s").join(" and ")}" }
}

pub fn verdict_label(estimate: Assessment) -> Text {
  word = match (estimate.verdict, estimate.excuse) {
    (:never_ran, _) => return "never ran"
    (:sound, _) => return "estimate OK"
    (:excused, some(:stopped(_))) => return "stopped early"
    (:excused, some(:reread)) => return "read again"
    (:excused, _) => return "not counted"
    (:inherits, _) => "inherited"
    (:starts, _) => "starts here"
    (:worsens, _) => "grows here"
    (:adds_up, _) => "adds up here"
  }

  miss = estimate.miss else return word
  "{if miss.direction == :more { "↑" } else { "↓" }}{times(miss.factor)} {word}"
}

// The family of colors that something is drawn in.
pub type Tone = blamed | inherited | sound | idle | time

pub table tone(verdict: Verdict) -> Tone {
  :starts or :worsens or :adds_up => :blamed
  :inherits                       => :inherited
  :sound                          => :sound
  :never_ran or :excused          => :idle
}
