import ./cases { Case }

test "a size is taken as typed if it's a multiple, and the framing stays" (case: Case) {
  (typed, before) = (case.version(), Version { ..version.vertical, pan: case.pan })
  after = Form.of(typed).applied_to(before, [before, version.square])
  expect after
    == Version { ..before, name: typed.name, delivery: typed.delivery, multiple: typed.multiple }
}

test "a size that isn't a multiple is refused, and both sizes that it suggests are taken" (
  side: Side,
) {
  (multiple, is_width) = (each(2, 4, 8, 16), each(true, false))
  if side % multiple == 0 { return }

  advice = advice_for(side, multiple, is_width) else panic("it should be refused")
  (below, above) = (side - side % multiple, side - side % multiple + multiple)
  expect advice.starts_with(if is_width { "A width" } else { "A height" })
  expect advice.contains("Use {below} or {above},")
  expect advice_for(below, multiple, is_width) is none
  expect advice_for(above, multiple, is_width) is none
}

fn advice_for(side: Int, multiple: Multiple, is_width: Bool) -> Text? {
  (width, height) = if is_width { (side, 1024) } else { (1024, side) }
  form = Form { name: "Trailer", width: "{width}", height: "{height}", multiple }
  _ = form.applied_to(version.square, []) catch mistake { return mistake.advice }
  none
}
