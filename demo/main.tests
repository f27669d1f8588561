test "the sheet has three solved mazes, which the seed chooses" {
  svg = sheet(1).xml()
  expect svg.count("<polyline") == 3 and svg.contains("with 6 loops")
  expect sheet(1).xml() == svg and sheet(2).xml() != svg
}
