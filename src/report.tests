// These tests compare the whole report, from the script's text on, with the plain model's.
import ./drawn { Draft, busy_draft, costly_draft }
import ./model { Model }
import ./script

fn checked_report(draft: Draft, seed: Int, tail_only: Bool = false, shares: Bool = false) -> Text {
  plan = draft.plan()
  printed = render(simulation.run(script.parse(plan.script), seed, tail_only, shares))
  expect printed == Model(plan, seed, tail_only, shares).report()
  printed
}

test "the report agrees with the model's" (draft: Draft, seed: Int) {
  _ = checked_report(draft, seed, tail_only: each(false, true), shares: each(false, true))
}

test "the report agrees with the model's on long, busy scripts, which reach the rare cases" {
  batch = each(0..5)
  printed = List.filled_by(6, at => checked_report(busy_draft(batch * 6 + at), at)).join("")
  for rare in ["never", "discarded", "(taken down)", "(not published)"] {
    expect printed.contains(rare)
  }
}

test "the report agrees with the model's on long scripts with costs, played both ways" {
  seed = each(0..20)
  _ = checked_report(costly_draft(seed), seed, tail_only: each(false, true))
}

test "the report agrees with the model's on long scripts in which reads share questions" {
  seed = each(0..20)
  _ = checked_report(each(busy_draft(seed), costly_draft(seed)), seed, shares: true)
}

test "those scripts reach reads that wait for a second reply, with costs and without" {
  draft = each(busy_draft(1), costly_draft(1))
  expect Model(draft.plan(), 1, shares: true).second_waits > 0
}

test "sharing questions changes nothing if only the tail serves" {
  seed = each(0..5)
  expect checked_report(costly_draft(seed), seed, tail_only: true, shares: true)
    == checked_report(costly_draft(seed), seed, tail_only: true)
}
