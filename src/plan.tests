const header = "trial,frames,picture\n"

test "a plan keeps its order, and finds a trial by its number" {
  plan = Plan.parse("picture,trial,frames,age\r\n\"face, upright\", 9, 30,6\r\ntoy,2,1,6\r\n")
  expect plan.trials == [
    PlannedTrial { trial: 9, frames: 30, picture: "face, upright" },
    PlannedTrial { trial: 2, frames: 1, picture: "toy" },
  ]
  expect plan.position_of(2) == 1 and plan.position_of(3) is none
}

test "a number can't be planned twice" {
  expect Plan.parse("{header}1,30,a\n2,30,b\n1,30,c\n") fails DuplicateTrial { number: 1 }
}

test "a number that the code can't blink, or a picture with no frames, is refused" {
  row = each("4096,30,a", "-1,30,a", "1,0,a", "1,x,a")
  expect Plan.parse("{header}{row}\n") fails csv.RecordError { line: 2, .. }
}
