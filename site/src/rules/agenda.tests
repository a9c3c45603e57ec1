import ./helpers { change_hour, fine_day, forty, points, wind }
import ./land { Field, Member }
import ./morning { Reply }
import ./verdict { judge }

fn crew_from_ten_to_one(replies: [(Text, Reply)]) -> Text {
  var day = Day { ..fine_day(), members: [] }
  for id, (name, reply) in replies {
    day.members.push(Member { id, name })
    day.morning.replies[id] = reply
  }

  crew_during(day, Span { from: 10, until: 13 })
}

fn coming(from: Int, until: Int) -> Reply { :coming(Span { from, until }) }

test "a burn's crew is whoever is there for any of it, with the hours of those who miss some" {
  expect crew_from_ten_to_one([
    ("Ada", coming(8, 10)), ("Ben", coming(8, 11)), ("Cy", coming(10, 13)), ("Di", coming(11, 12)),
    ("Ed", coming(12, 18)), ("Flo", coming(13, 18)), ("Gil", :away), ("Hal", coming(5, 22)),
  ]) == "Crew: Cy and Hal. Ben until 11 AM. Di from 11 AM until 12 PM. Ed from 12 PM."
  expect crew_from_ten_to_one([("Ada", coming(9, 12)), ("Ben", coming(12, 15))])
    == "Crew: Ada until 12 PM. Ben from 12 PM."
}

test "a burn's caution goes by its own hours, cleanup included" {
  var day = fine_day(), field = forty()
  day.places[0].points = points([(5000, 100)])
  field.plan.set_limit(:smoke_reach, 2002)
  for hour in 9..15 { change_hour(edit day, hour, it => it.direction = wind("W")) }
  change_hour(edit day, 12, it => it.direction = wind("S-W"))
  verdicts = [Verdict { field, checks: [], outcome: :windows([9, 10]) }]
  burns = [9, 10].map(from => Burn { field_id: 1, hours: Span { from, until: from + 3 } })
  expect items(day, verdicts, burns).map(it => it.caution is not none) == [false, true]
}

test "every field that needs an answer is named" {
  fields = [Field { ..forty(), id: 8, name: "Eighty" }, Field { ..forty(), id: 9, name: "Ridge" }]
  expect notes(fine_day(), fields.map(it => judge(fine_day(), it)), [])
    == ["Eighty and Ridge still need answers, which may change the schedule."]
}
