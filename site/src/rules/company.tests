import ./fixtures { small_company }

test "the parties are the departments and then the teams" {
  company = small_company()
  expect company.names() == ["Building", "Technology", "Home", "Motor"]
  expect not company.is_team(1) and company.is_team(2)
  expect company.usage(1, 2) == 800
  expect company.total_cost() == 716_00
}
