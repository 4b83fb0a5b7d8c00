import ./helpers { march, shirt }

fn order(style: Style) -> List<Int> { style.operations.map(it => Int(it.number)) }

test "sewing and repairs each pay the rate of the day" {
  var style = shirt()
  style.set_rate(3, march(10), Rate { sewing: 3.50, repair: 1.20 })
  expect style.rate(3, :sewing, march(9)) == 3.00 and style.rate(3, :repair, march(9)) == 1.00
  expect style.rate(3, :sewing, march(10)) == 3.50 and style.rate(3, :repair, march(10)) == 1.20
  expect style.rate(4, :sewing, march(10)) == 1.25
  style.remove_rate(3, march(1))
  expect style.rate(3, :sewing, march(9)) is none
}

test "a step goes into the next one, unless it names another" {
  style = shirt()
  expect [0, 1, 2, 3].map(at => style.step_after(at) else -1) == [2, 2, 3, -1]
}

test "operations keep their numbers when they move, and can't pass the step that needs them" {
  var style = shirt()
  style.move_operation(2, 1)
  expect order(style) == [2, 1, 3, 4]
  expect style.move_operation(1, none) fails :goes_backward
  expect style.describe_operation(4, "Hem", 2) fails :goes_backward
  expect order(style) == [2, 1, 3, 4]
}

test "a removed operation leaves nothing pointing at it, and its number isn't used again" {
  var style = shirt()
  style.remove_operation(3)
  style.remove_operation(4)
  expect style.operations[0].goes_into is none
  expect style.add_operation("Press", march(1), Rate { sewing: 1, repair: 0 }) == 5
}

test "a saved style whose numbers could name the wrong operation isn't read" {
  saved = json.encode(shirt())
  expect json.try_decode<Style>(saved) == shirt()
  expect json.try_decode<Style>(saved.replace(`"number":4`, `"number":2`)) is none
  expect json.try_decode<Style>(saved.replace(`"last_number":4`, `"last_number":3`)) is none
}
