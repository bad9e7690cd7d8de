import ./samples { between, one, show, summer, third, winter }

const two = Count { least: 2, most: 2 }

fn route(start: Start, operations: [Operation]) -> Route {
  var route = Route { start }
  for operation in operations { route = route.then(operation) }
  route
}

fn from_years(first: Int, last: Int, operations: [Operation]) -> Text {
  found = route(:fixed(Period.of_years(first, last)), operations)
  :fixed(period) = found.start else panic("a route keeps its kind of start")
  show(found.destinations(period.days()))
}

fn from_landmark(first: Str, last: Str, operations: [Operation]) -> Text {
  show(route(:landmark(0), operations).destinations(between(first, last)))
}

test "a period is counted from its ends" {
  expect from_years(1914, 1918, [:next(one, summer)]) == "1919-06-01..1919-08-31"
  expect from_years(1914, 1918, [:previous(two, summer)]) == "1912-06-01..1912-08-31"
  expect from_years(1914, 1918, [:forward(two, :week)]) == "1919-01-14..1919-01-14"
  expect from_years(1914, 1918, [:back(two, :year)]) == "1912-01-01..1912-01-01"
  expect from_years(1914, 1918, [:after]) == "1919-01-01..9999-12-31"
  expect from_years(1914, 1918, [:before]) == "0000-01-01..1913-12-31"
  expect from_years(1914, 1918, [:within(two, :month)]) == "1913-11-01..1919-02-28"
}

test "a landmark is counted from every day that it could be" {
  expect from_landmark("1914-01-01", "1915-12-31", [:next(one, summer)])
    == "1914-06-01..1914-08-31 1915-06-01..1915-08-31 1916-06-01..1916-08-31"
  expect from_landmark("1914-01-01", "1915-12-31", [:after]) == "1914-01-02..9999-12-31"
  expect from_landmark("1914-01-01", "1915-12-31", [:part(third(0))]) == "1914-01-01..1915-12-31"
}

test "doubt that a step adds carries into the next" {
  expect from_years(1923, 1923, [:within(one, :year), :next(one, winter)])
    == "1922-12-01..1923-02-28 1923-12-01..1924-02-29 1924-12-01..1925-02-28 1925-12-01..1926-02-28"
}

test "a part is taken of each possible winter" {
  expect from_landmark("1923-10-01", "1924-01-31", [:next(one, winter), :part(third(2))])
    == "1924-02-01..1924-02-29 1925-02-01..1925-02-28"
}

test "the winter of a year is either of two, and the winter of two years is one" {
  expect from_years(1923, 1923, [:same(winter)]) == "1922-12-01..1923-02-28 1923-12-01..1924-02-29"
  expect from_years(1923, 1924, [:same(winter)]) == "1923-12-01..1924-02-29"
  expect from_years(1923, 1923, [:same(summer)]) == "1923-06-01..1923-08-31"
}

test "a landmark that can't have been in summer has no summer" {
  expect from_landmark("1923-10-01", "1924-01-31", [:same(summer)]) == ""
}

test "origins are the days that could lead to a date" {
  summer_after_winter = route(:landmark(0), [:next(one, winter), :next(one, summer)])
  expect show(summer_after_winter.origins(between("1924-07-04", "1924-07-04")))
    == "1922-12-01..1923-11-30"
}
