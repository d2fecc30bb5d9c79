import ./samples { survey_of }

test "a folder that's too narrow for a tab still shows its name" {
  top = tiles.lay_out(survey_of([("big", 1420), ("narrow/inside", 20)]))
  expect draw(top, "", "").contains(">narrow/ 20 B</text>")
}

test "a folder of small items is one rectangle" {
  top = tiles.lay_out(survey_of(List.filled_by(1000, at => ("mail/{at}", 1))))
  picture = draw(top, "", "")
  expect picture.contains(`data-total="1000" data-own="1000"><title>mail:`)
  expect not picture.contains("small items")
}
