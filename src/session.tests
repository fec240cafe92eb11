test "views are kept in order, however they arrive" {
  var session = Session("1.0", time.date(Moment.epoch()))
  (home, help) = (View { sequence: 1, screen: "home" }, View { sequence: 3, screen: "help" })
  expect session.record(help) == :added
  expect session.record(home) == :added
  expect session.record(help) == :repeated
  expect session.record(View { sequence: 3, screen: "cards" }) == :conflicting
  expect session.views == [home, help]
}
