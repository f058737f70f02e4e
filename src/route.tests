expect Route("./night//old/./../jan7.csv/").text() == "night/old/../jan7.csv"
expect Route("//night/.").text() == "/night"
expect Route("/night/old/jan7.csv").ending(2) == Route("old/jan7.csv")

test "a route begins as another does only by whole names, and from the same start" {
  expect Route("night/old/jan7.csv").after(Route("./night/")) == Route("old/jan7.csv")
  expect Route("/night").after(Route("/night")) == Route(".")
  expect Route("nightly/jan7.csv").after(Route("night")) is none
  expect Route("/night/jan7.csv").after(Route(each(".", "night"))) is none
}

test "a step up stops at the root" {
  var here = Route("/night")
  for name in ["..", "..", "old"] { here.step(name) }
  expect here == Route("/old")
}
