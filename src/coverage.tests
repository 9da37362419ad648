import ./samples { piece }

const a = "a depot 08:00 market 09:00"
const b = "b market 09:00 depot 10:00"

fn staffing(line: Str, driver: Text?) -> Staffing {
  Staffing { name: "d", duty: Duty { pieces: [piece(line)] }, driver }
}

fn faults(day: [Staffing]) -> List<Text> {
  block = Block { trips: [samples.trip(a), samples.trip(b)], cut_after: Set.of(["a"]) }
  problems([block], day).map(reason => reason.trips?.join(" ") else reason.code.name)
}

test "a trip needs one driver, and not none or two" {
  expect faults([staffing(a, "ann"), staffing(b, "bob")]) == []
  expect faults([staffing(a, "ann"), staffing(b, none)]) == ["no_driver"]
  expect faults([staffing(a, "ann")]) == ["b"]
  expect faults([staffing(a, "ann"), staffing(a, "bob")]) == ["a b"]
}
