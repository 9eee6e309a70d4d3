test "a table is read by its headings" {
  plans = parse("note,new_plan,old_plan\r\n,Basic,talk\r\nsince 2019,\"Data, 5 GB\",surf\r\n")
  expect plans.new_by_old.get("talk") == "Basic" and plans.new_by_old.get("surf") == "Data, 5 GB"
}

test "a table that leaves any doubt is refused" {
  text = each(
    "",
    "talk,Basic\n",
    "old_plan,new_plan\ntalk,\n",
    "old_plan,new_plan\ntalk,Basic\ntalk,Plus\n",
  )
  expect parse(text) fails _
}

test "each obsolete plan is named once" {
  lines = ["wap", "talk", "pager", "wap"].map(plan => {
    Line { number: "1", state: :active, plan, payer: "ann" }
  })

  expect parse("old_plan,new_plan\ntalk,Basic\n").obsolete_among(lines) == ["pager", "wap"]
}
