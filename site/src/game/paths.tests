fn at(column: survey.Column, level: survey.Level) -> Spot { Spot { column, level } }

test "a wagon takes the direct line, or else goes round" {
  (a, b, c) = (at(20, 1), at(30, 1), at(26, 3))
  var lines = [Line(survey.survey(a, b)), Line(survey.survey(b, c))].map(line => line)
  expect Paths(lines).first_line(a, c) == 0 and Paths(lines).first_line(c, a) == 1

  lines.push(Line(survey.survey(a, c)))
  expect Paths(lines).first_line(a, c) == 2 and Paths(lines).first_line(a, b) == 0
}

test "there's no way between lines that don't meet" {
  paths =
    Paths([Line(survey.survey(at(20, 1), at(30, 1))), Line(survey.survey(at(40, 1), at(50, 1)))])
  expect paths.joins(at(20, 1), at(30, 1)) and not paths.joins(at(20, 1), at(50, 1))
}
