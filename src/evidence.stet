// Finds the run that a release rests on, or explains why there is none.
import error { Sentence }
import time { Date }
import ./records { Evidence, Policy }
import ./sanitation { Run, Setback }
import ./state { State }

pub fn find(state: State, name: Str, today: Date) -> Evidence {
  policy =
    state.policy else fail error.conflict("no supervisor has set the policy yet", code: "no_policy")
  match sanitation.judge(policy, state.marks_of(name), today.day_number()) {
    :no_material => fail error.conflict("the windrow has no material", code: "no_material")
    :counting(run, setback) =>
      fail error.conflict(why_not_sanitized(policy, run, setback), code: "not_sanitized")
    :sanitized(run) => Evidence {
      policy,
      first_day: Date.from_day_number(run.first_day),
      days: run.days,
      turns: run.turns,
    }
  }
}

fn why_not_sanitized(policy: Policy, run: Run, setback: Setback) -> Sentence {
  day = in_words(Date.from_day_number(run.first_day - 1))
  cause: Sentence = match setback {
    :material_added => "material was added on {day}"
    :cool_day => "{day} had a cool reading"
    :no_readings => "{day} had no readings"
    :readings_discarded =>
      "{day} had readings, but they were logged before the latest batch or merge"
  }

  "{cause}, and since then the pile has {run.days} of {policy.days} whole hot days and {run.turns} of {policy.turns} turns"
}

// A Sentence takes numbers, but not a Date or padded text.
fn in_words(date: Date) -> Sentence {
  "{date.year}-{date.month / 10}{date.month % 10}-{date.day / 10}{date.day % 10}"
}
