fn named(name: Text) -> Plan {
  Plan { name, hint: "", par_seconds: 10, teeth: [:tall; 4], locks: [], map: [] }
}

test "medals add up over several wins, and par has to be beaten" {
  plans = [named("A"), named("B")]
  var records = Records {}
  expect records.medal_count(plans) == 0 and records.next_up(plans) == 0

  records.add_win("A", Record { ticks: 600, has_gem: true })
  expect records.medal_count(plans) == 2 and records.next_up(plans) == 1

  records.add_win("A", Record { ticks: 599, has_gem: false })
  records.add_win("B", Record { ticks: 900, has_gem: false })
  expect records.medal_count(plans) == 4 and records.next_up(plans) == 0
}
