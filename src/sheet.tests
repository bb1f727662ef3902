import ./description

fn sheet_for(title: Str, text: Str) -> Text {
  render(title, study.examine(description.parse(text), 4, 2, 5) else panic("it has a surface"))
}

// The legend has one of each mark, and each view may add another.
test "a sealed bubble is stippled and numbered in all six views" {
  page = sheet_for("bubble", "sphere 0,0,0,20\ncut sphere 0,0,5,10")
  expect page.count("class='hidden'") == 7 and page.count("class='trapped'") == 1
  expect page.count(">1</text>") == 6
}

test "a ball has two pieces, and nothing marked as trapped" {
  page = sheet_for("<salt & pepper>", "sphere 0,0,0,20")
  expect page.count("class='hidden'") == 1 and page.count("class='trapped'") == 1
  expect page.count(">B</text>") == 7 and not page.contains(">C</text>")
  expect page.contains("&lt;salt &amp; pepper&gt;")
}
